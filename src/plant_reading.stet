// Reads the settings file: its headers, its settings and its requirements.
part of plant

// The plant leaves out the lines that have problems.
pub fn parse(text: Str) -> (Plant, List<Problem>) {
  var plant = Plant { sections: [Section { name: "", parent: none }] }
  var current: SectionId? = top
  problems = syntax.read_lines(text, :settings, (edit input, line) => {
    if input.eat_token("[") {
      current = none  // If the header is wrong, its settings mustn't go to the section before.
      current = plant.read_header(edit input, line)
    } else {
      plant.read_statement(edit input, line, current)
    }
  })

  (plant, problems)
}

fn Plant.read_header(edit self, edit input: Scanner, line: Int) -> SectionId {
  path = syntax.read_path(edit input, "a section's name")
  syntax.expect_token(edit input, "]")
  syntax.expect_end(edit input)

  var id = top
  for name in path.split('.') { id = @find_or_add_child(id, name) }
  edit section = @sections[Int(id)]
  if section.header_line is some(first) {
    fail Mistake { message: "[{path}] already began on line {first}" }
  }

  section.header_line = line
  id
}

fn Plant.find_or_add_child(edit self, parent: SectionId, name: Str) -> SectionId {
  if @section(parent).children.get(name) is some(child) { return child }
  child = SectionId(@sections.size)
  @sections.push(Section { name, parent })
  @sections[Int(parent)].children[name] = child
  child
}

// What comes before the formulas on a line: `require`, or a setting's name and its `=`.
type Opening = requirement | setting(Text)

fn Plant.read_statement(edit self, edit input: Scanner, line: Int, current: SectionId?) {
  opening = read_opening(edit input)
  if has_comma_between_digits(input.rest) {
    fail Mistake {
      message: "a comma between two digits is unclear; write a decimal point, "
        + "leave out a thousands separator, or put a space after a comma between values",
    }
  }

  match take opening {
    :requirement => @read_requirement(edit input, line, current)
    :setting(name) => @read_setting(edit input, name, line, current)
  }
}

fn read_opening(edit input: Scanner) -> Opening {
  if eat_require(edit input) { return :requirement }
  name = syntax.read_name(edit input, "a setting's name or a [section]")
  syntax.expect_token(edit input, "=")
  :setting(name)
}

// The word isn't reserved, so `require = 3` is a setting.
fn eat_require(edit input: Scanner) -> Bool {
  var ahead = input
  if not syntax.eat_keyword(edit ahead, "require") or ahead.skip_to_token() == '=' { return false }
  input = ahead
  true
}

// In sum, min or max, a number such as 92,5 or 1,500 would otherwise be read as two values.
fn has_comma_between_digits(text: [u8]) -> Bool {
  for at in 1..text.size - 1 {
    if text[at] == ',' and text[at - 1].is_digit() and text[at + 1].is_digit() { return true }
  }

  false
}

fn Plant.read_setting(
  edit self,
  edit input: Scanner,
  take name: Text,
  line: Int,
  current: SectionId?,
) {
  start = input.offset()
  parsed = formula.read_formula(edit input)
  syntax.expect_end(edit input)

  section = current else return
  if @section(section).own_settings.get(name) is some(first) {
    fail Mistake { message: "{name} is already set on line {@setting(first).line}" }
  }

  @sections[Int(section)].own_settings[name] = SettingId(@settings.size)
  written = syntax.written_since(input, start)
  @settings.push(Setting { name, section, line, written, formula: parsed })
}

fn Plant.read_requirement(edit self, edit input: Scanner, line: Int, current: SectionId?) {
  start = input.offset()
  comparisons = requirement.read_comparisons(edit input)
  section = current else return
  written = syntax.written_since(input, start)
  @requirements.push(Requirement { section, line, written, comparisons })
}
