// The settings file: nested sections, each of which inherits the settings of those around it.
import scan { Scanner }
import ./formula { Formula }
import ./syntax { Mistake, Problem }

pub type SectionId = distinct Int
pub type SettingId = distinct Int

pub data Setting { name: Text, section: SectionId, line: Int, written: Text, formula: Formula }

// A setting as one section has it. The same formula can have another value in each section.
pub data Place { section: SectionId, setting: SettingId }

type Section {
  name: Text,
  parent: SectionId?,
  header_line: Int? = none,  // A section that's only named on the way to another has no header.
  children: Map<Text, SectionId> = Map(),
  own_settings: Map<Text, SettingId> = Map(),
}

pub type Plant { sections: List<Section>, settings: List<Setting> = [] }

// The settings that come before any header are in this section, which has no name.
pub const top = SectionId(0)

// The plant leaves out the lines that have problems.
pub fn parse(text: Str) -> (Plant, List<Problem>) {
  var plant = Plant { sections: [Section { name: "", parent: none }] }
  var current: SectionId? = top
  problems = syntax.read_lines(text, :settings, (edit input, line) => {
    if input.eat_token("[") {
      current = none  // If the header is wrong, its settings mustn't go to the section before.
      current = plant.read_header(edit input, line)
    } else {
      plant.read_setting(edit input, line, current)
    }
  })

  (plant, problems)
}

fn Plant.read_header(edit self, edit input: Scanner, line: Int) -> SectionId {
  path = syntax.read_path(edit input, "a section's name")
  syntax.expect_token(edit input, "]")
  syntax.expect_end(edit input)

  var id = top
  for name in path.split('.') { id = @find_or_add_child(id, name) }
  edit section = @sections[Int(id)]
  if section.header_line is some(first) {
    fail Mistake { message: "[{path}] already began on line {first}" }
  }

  section.header_line = line
  id
}

fn Plant.find_or_add_child(edit self, parent: SectionId, name: Str) -> SectionId {
  if @section(parent).children.get(name) is some(child) { return child }
  child = SectionId(@sections.size)
  @sections.push(Section { name, parent })
  @sections[Int(parent)].children[name] = child
  child
}

fn Plant.read_setting(edit self, edit input: Scanner, line: Int, current: SectionId?) {
  name = syntax.read_name(edit input, "a setting's name or a [section]")
  syntax.expect_token(edit input, "=")
  start = input.offset()
  parsed = formula.read_formula(edit input)
  syntax.expect_end(edit input)

  section = current else return
  if @section(section).own_settings.get(name) is some(first) {
    fail Mistake { message: "{name} is already set on line {@setting(first).line}" }
  }

  @sections[Int(section)].own_settings[name] = SettingId(@settings.size)
  written = syntax.written_since(input, start)
  @settings.push(Setting { name, section, line, written, formula: parsed })
}

fn Plant.section(self, id: SectionId) -> read Section { @sections[Int(id)] }

pub fn Plant.setting(self, id: SettingId) -> read Setting { @settings[Int(id)] }

pub fn Plant.setting_ids(self) -> List<SettingId> {
  List.filled_by(@settings.size, index => SettingId(index))
}

pub fn Plant.children(self, id: SectionId) -> List<SectionId> { @section(id).children.values() }

pub fn Plant.section_name(self, id: SectionId) -> Str { @section(id).name }

pub fn Plant.find_section(self, path: Str) -> SectionId? {
  var id = top
  for name in path.split('.') { id = try @section(id).children.get(name) }
  id
}

// Finds the section's own setting of that name, or else the nearest default.
pub fn Plant.find_setting(self, section: SectionId, name: Str) -> SettingId? {
  var id = section
  loop {
    if @section(id).own_settings.get(name) is some(found) { return found }
    id = try @section(id).parent
  }
}

// Finds what a name means in a section. A dotted name starts from the top, wherever it's written.
pub fn Plant.locate(self, from: SectionId, reference: Str) -> Place? {
  (section, name) = match reference.cut_last('.') {
    (path, some(name)) => (try @find_section(path), name)
    (name, none) => (from, name)
  }

  Place { section, setting: try @find_setting(section, name) }
}

pub fn Plant.path(self, section: SectionId) -> Text {
  var names = List<Str>(), id = section
  while @section(id).parent is some(parent) {
    names.push(@section_name(id))
    id = parent
  }

  names.reversed().join(".")
}

// Names a section in a message or in the review.
pub fn Plant.label(self, section: SectionId) -> Text {
  if section == top { "the top level" } else { "[{@path(section)}]" }
}

pub fn Plant.full_name(self, id: SettingId) -> Text {
  setting = @setting(id)
  if setting.section == top { setting.name } else { "{@path(setting.section)}.{setting.name}" }
}
