// A helper for the tests that start from the text of both inputs.
import ./plant { Plant }
import ./template { Block }

pub fn parse_both(settings_text: Str, template_text: Str) -> (Plant, List<Block>) {
  (settings, in_settings) = plant.parse(settings_text)
  (blocks, in_template) = template.parse(template_text)
  expect in_settings.is_empty() and in_template.is_empty()
  (settings, blocks)
}
