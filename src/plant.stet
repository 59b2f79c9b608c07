// The settings file: nested sections, each of which inherits the settings of those around it.
import scan { Scanner }
import ./formula { Formula }
import ./requirement { Comparison }
import ./syntax { Mistake, Problem, Reference }

pub type SectionId = distinct Int
pub type SettingId = distinct Int

pub data Setting { name: Text, section: SectionId, line: Int, written: Text, formula: Formula }

pub data Requirement { section: SectionId, line: Int, written: Text, comparisons: List<Comparison> }

// A setting as one section has it. The same formula can have another value in each section.
pub data Place { section: SectionId, setting: SettingId }

type Section {
  name: Text,
  parent: SectionId?,
  header_line: Int? = none,  // A section that's only named on the way to another has no header.
  children: Map<Text, SectionId> = Map(),
  own_settings: Map<Text, SettingId> = Map(),
}

pub type Plant {
  sections: List<Section>,
  settings: List<Setting> = [],
  pub readonly requirements: List<Requirement> = [],
}
  // The sections are a tree, in which each is listed under its name by its parent, and by no other.
  claim @sections.size > 0
  claim every id, section in @sections {
    if section.parent is some(parent) {
      0 <= Int(parent) < id and @sections[Int(parent)].children.get(section.name) == SectionId(id)
    } else {
      id == 0
    }
  }
  claim every id, section in @sections {
    every name, child in section.children {
      @sections.get(Int(child)) is some(inner)
        and inner.parent == SectionId(id)
        and inner.name == name
    }
  }
  // Each setting is listed under its name by its section, and by no other.
  claim every id, setting in @settings {
    @sections.get(Int(setting.section)) is some(section)
      and section.own_settings.get(setting.name) == SettingId(id)
  }
  claim every id, section in @sections {
    every name, own in section.own_settings {
      @settings.get(Int(own)) is some(setting)
        and setting.section == SectionId(id)
        and setting.name == name
    }
  }

pub spec fn Plant.setting_at(self, id: SettingId) -> Setting? { @settings.get(Int(id)) }

pub spec fn Plant.name_at(self, id: SectionId) -> Text? { @sections.get(Int(id))?.name }

pub spec fn Plant.parent(self, id: SectionId) -> SectionId? { @sections.get(Int(id))?.parent }

// Whether `inner` is `outer`, or is nested in it at any depth.
pub spec fn Plant.is_within(self, inner: SectionId, outer: SectionId) -> Bool {
  decreases max(Int(inner), 0)
  claim if result { Int(outer) <= Int(inner) }

  inner == outer or (@parent(inner) is some(parent) and @is_within(parent, outer))
}

// The setting of that name that's in force in a section. `find_setting` claims what that means.
pub spec fn Plant.in_force(self, id: SectionId, name: Str) -> SettingId? {
  decreases max(Int(id), 0)
  claim if result is some(found) { 0 <= @section_number(found) <= Int(id) }

  section = try @sections.get(Int(id))
  section.own_settings.get(name) else @in_force(try section.parent, name)
}

// The section that these names lead to, from the top.
pub spec fn Plant.section_at(self, names: [[u8]]) -> SectionId? {
  name = names.last() else return top
  parent = try @section_at(names[..names.size - 1])
  SectionId(try @sections.find_where(section => section.parent == parent and section.name == name))
}

proof fn missing_stays_missing(plant: Plant, names: [[u8]], count: Int) {
  require 0 <= count <= names.size
  claim if plant.section_at(names[..count]) is none { plant.section_at(names) is none }

  if count < names.size { missing_stays_missing(plant, names[..names.size - 1], count) }
}

pub spec fn Plant.place_of(self, from: SectionId, reference: Str) -> Place? {
  opaque

  match reference.cut_last('.') {
    (name, none) => Place { section: from, setting: try @in_force(from, name) }
    (path, some(name)) => {
      section = try @section_at(path.parts('.'))
      Place { section, setting: try @in_force(section, name) }
    }
  }
}

// The default that a name in a setting's formula builds on. That takes a dotted name that ends in
// the setting's own, and whose section is around the one where the setting is written.
spec fn Plant.default_named(self, id: SettingId, reference: Str) -> SettingId? {
  opaque

  setting = try @setting_at(id)
  (path, some(name)) = reference.cut_last('.') else return none
  named = try @section_at(path.parts('.'))
  is_around = @is_within(try @parent(setting.section), named)
  if name == setting.name and is_around { @in_force(named, name) } else { none }
}

spec fn Plant.builds_on(self, id: SettingId, base: SettingId) -> Bool {
  opaque

  claim if result { 0 <= @section_number(base) < @section_number(id) }

  @setting_at(id) is some(setting) and any reference in setting.formula.references {
    reference is :single(name) and @default_named(id, name) == base
  }
}

// Whether a setting is `base`, or builds on it through any number of overrides.
pub spec fn Plant.leads_to(self, id: SettingId, base: SettingId) -> Bool {
  decreases max(@section_number(id), 0)

  id == base or any next: SettingId { @builds_on(id, next) and @leads_to(next, base) }
}

// A section has a lower number than those inside it, which is why a stack of overrides has an end.
spec fn Plant.section_number(self, id: SettingId) -> Int { Int(@setting_at(id)?.section else top) }

// What a name means in the formula at a place.
pub spec fn Plant.input_of(self, place: Place, reference: Str) -> Place? {
  opaque

  base = @default_named(place.setting, reference) else return @place_of(place.section, reference)
  Place { section: place.section, setting: base }
}

// Whether a section has a line for that name, other than one that only names a default.
spec fn Plant.has_own(self, id: SectionId, name: Str) -> Bool {
  opaque

  own = @sections.get(Int(id))?.own_settings.get(name) else return false
  written = @setting_at(own)?.formula else return false
  not (written.only_name() is some(reference) and @default_named(own, reference) is not none)
}

// Whether a section was declared, and no default stands in for a value that's set inside it.
spec fn Plant.can_be_starred(self, id: SectionId, name: Str) -> Bool {
  opaque

  @sections.get(Int(id))?.header_line is not none and every inner: SectionId {
    if @is_within(inner, id) and @has_own(inner, name) { @has_own(id, name) }
  }
}

// Whether these are the setting of that name as each direct subsection has it, with none left out,
// none twice and nothing else. There has to be a subsection.
spec fn Plant.are_starred(self, places: [Place], path: Str, name: Str) -> Bool {
  opaque

  outer = @section_at(path.parts('.')) else return false
  places.size > 0
    and (every place in places {
      @parent(place.section) == outer
        and @in_force(place.section, name) == place.setting
        and @can_be_starred(place.section, name)
    })
    and every section: SectionId {
      if @parent(section) == outer { places.count(place => place.section == section) == 1 }
    }
}

// Whether these are the settings that a reference stands for in a section.
pub spec fn Plant.are_named(self, places: [Place], from: SectionId, reference: Reference) -> Bool {
  match reference {
    :single(name) => places is [only] and @place_of(from, name) == only
    :starred(path, name) => @are_starred(places, path, name)
  }
}

// The same in the formula at a place.
pub spec fn Plant.are_inputs(self, places: [Place], place: Place, reference: Reference) -> Bool {
  match reference {
    :single(name) => places is [only] and @input_of(place, name) == only
    :starred(path, name) => @are_starred(places, path, name)
  }
}

// Whether the formula at a place has a name that stands for the input.
pub spec fn Plant.reads(self, place: Place, input: Place) -> Bool {
  opaque

  @setting_at(place.setting) is some(setting)
    and any reference in setting.formula.references { @stands_for(place, reference, input) }
}

pub spec fn Plant.stands_for(self, place: Place, reference: Reference, input: Place) -> Bool {
  opaque

  match reference {
    :single(name) => @input_of(place, name) == input
    :starred(path, name) => @section_at(path.parts('.')) is some(outer)
      and @parent(input.section) == outer
      and @in_force(input.section, name) == input.setting
  }
}

// Whether a place is the source, or is worked out from it through at most that many formulas.
pub spec fn Plant.comes_from(self, place: Place, source: Place, steps: Int) -> Bool {
  decreases max(steps, 0)

  place == source
    or (steps > 0
      and any user: Place { @reads(user, source) and @comes_from(place, user, steps - 1) })
}

// The settings that come before any header are in this section, which has no name.
pub const top = SectionId(0)

// The setting that a section's gauge pressures count from.
pub const air_name = "air_pressure"

// The plant leaves out the lines that have problems.
pub fn parse(text: Str) -> (Plant, List<Problem>) {
  var plant = Plant { sections: [Section { name: "", parent: none }] }
  var current: SectionId? = top
  problems = syntax.read_lines(text, :settings, (edit input, line) => {
    if input.eat_token("[") {
      current = none  // If the header is wrong, its settings mustn't go to the section before.
      current = plant.read_header(edit input, line)
    } else if eat_require(edit input) {
      plant.read_requirement(edit input, line, current)
    } else {
      plant.read_setting(edit input, line, current)
    }
  })

  (plant, problems)
}

fn Plant.read_header(edit self, edit input: Scanner, line: Int) -> SectionId {
  path = syntax.read_path(edit input, "a section's name")
  syntax.expect_token(edit input, "]")
  syntax.expect_end(edit input)

  var id = top
  for name in path.split('.') { id = @find_or_add_child(id, name) }
  edit section = @sections[Int(id)]
  if section.header_line is some(first) {
    fail Mistake { message: "[{path}] already began on line {first}" }
  }

  section.header_line = line
  id
}

fn Plant.find_or_add_child(edit self, parent: SectionId, name: Str) -> SectionId {
  if @section(parent).children.get(name) is some(child) { return child }
  child = SectionId(@sections.size)
  @sections.push(Section { name, parent })
  @sections[Int(parent)].children[name] = child
  child
}

fn Plant.read_setting(edit self, edit input: Scanner, line: Int, current: SectionId?) {
  name = syntax.read_name(edit input, "a setting's name or a [section]")
  syntax.expect_token(edit input, "=")
  start = input.offset()
  parsed = formula.read_formula(edit input)
  syntax.expect_end(edit input)

  section = current else return
  if @section(section).own_settings.get(name) is some(first) {
    fail Mistake { message: "{name} is already set on line {@setting(first).line}" }
  }

  @sections[Int(section)].own_settings[name] = SettingId(@settings.size)
  written = syntax.written_since(input, start)
  @settings.push(Setting { name, section, line, written, formula: parsed })
}

// The word isn't reserved, so `require = 3` is a setting.
fn eat_require(edit input: Scanner) -> Bool {
  var ahead = input
  if not syntax.eat_keyword(edit ahead, "require") or ahead.skip_to_token() == '=' { return false }
  input = ahead
  true
}

fn Plant.read_requirement(edit self, edit input: Scanner, line: Int, current: SectionId?) {
  start = input.offset()
  comparisons = requirement.read_comparisons(edit input)
  section = current else return
  written = syntax.written_since(input, start)
  @requirements.push(Requirement { section, line, written, comparisons })
}

fn Plant.section(self, id: SectionId) -> read Section { @sections[Int(id)] }

pub fn Plant.setting(self, id: SettingId) -> read Setting { @settings[Int(id)] }

pub fn Plant.setting_ids(self) -> List<SettingId> {
  List.filled_by(@settings.size, index => SettingId(index))
}

pub fn Plant.children(self, id: SectionId) -> List<SectionId> {
  claim every other: SectionId { result.has(other) == (@parent(other) == id) }

  @section(id).children.values()
}

// Lists a section and all that are inside it, in the order in which headers first name them.
pub fn Plant.sections_within(self, outer: SectionId) -> List<SectionId> {
  claim every section: SectionId { result.has(section) == @is_within(section, outer) }

  var found: List<SectionId> = [outer], next = 0
  while next < found.size {
    invariant found.has(outer) and every section in found { @is_within(section, outer) }

    // So at the end, it has the children of every section that it has.
    invariant every at in 0..next {
      every child: SectionId {
        if @parent(child) == found[at] { found.has(child) }
      }
    }

    found += @children(found[next])
    next += 1
  }

  prove every section: SectionId {
    if @is_within(section, outer) { found.has(section) }
  } by {
    children_reach_all(self, found, section, outer)
  }

  found.sorted_by(section => Int(section))
}

proof fn children_reach_all(plant: Plant, found: [SectionId], inner: SectionId, outer: SectionId) {
  require found.has(outer)
  require every section in found {
    every child: SectionId {
      if plant.parent(child) == section { found.has(child) }
    }
  }

  decreases max(Int(inner), 0)
  claim if plant.is_within(inner, outer) { found.has(inner) }

  if plant.parent(inner) is some(parent) { children_reach_all(plant, found, parent, outer) }
}

// Lists a section and all that it's inside, nearest first.
pub fn Plant.sections_around(self, inner: SectionId) -> List<SectionId> {
  claim every section: SectionId { result.has(section) == @is_within(inner, section) }

  var found = List<SectionId>(), id = inner
  loop {
    invariant every section: SectionId {
      @is_within(inner, section) == (found.has(section) or @is_within(id, section))
    }

    found.push(id)
    id = @section(id).parent else return found
  }
}

pub fn Plant.section_name(self, id: SectionId) -> Str { @section(id).name }

pub fn Plant.find_section(self, path: Str) -> SectionId? {
  claim result == @section_at(path.parts('.'))

  var id = top
  spec names = path.parts('.')
  spec var done = 0
  for name in path.split('.') {
    invariant 0 <= done <= names.size and _rest.remaining() == names[done..]
    invariant @section_at(names[..done]) == id

    spec done += 1
    proof missing_stays_missing(self, names, done)
    prove names[..done][..done - 1] == names[..done - 1] and names[done - 1] == name
    id = try @section(id).children.get(name)
  }

  id
}

// Finds the section's own setting of that name, or else the nearest default.
pub fn Plant.find_setting(self, section: SectionId, name: Str) -> SettingId? {
  claim result == @in_force(section, name)

  // It's a setting of that name, from this section or one around it.
  claim if result is some(id) {
    @setting_at(id) is some(found) and found.name == name and @is_within(section, found.section)
  }

  // Any other such setting is farther out, so no override is ever passed over.
  claim every index, other in @settings {
    if other.name == name and @is_within(section, other.section) and result != SettingId(index) {
      result is some(id)
        and @setting_at(id) is some(found)
        and @parent(found.section) is some(around)
        and @is_within(around, other.section)
    }
  }

  var id = section
  loop {
    invariant @in_force(id, name) == @in_force(section, name)
    invariant every outer: SectionId {
      if @is_within(id, outer) { @is_within(section, outer) }
    }

    invariant every other in @settings {
      if other.name == name and @is_within(section, other.section) { @is_within(id, other.section) }
    }

    if @section(id).own_settings.get(name) is some(found) { return found }
    id = try @section(id).parent
  }
}

// Finds what a name means in a section. A dotted name starts from the top, wherever it's written.
pub fn Plant.locate(self, from: SectionId, reference: Str) -> Place? {
  claim result == @place_of(from, reference)

  (section, name) = match reference.cut_last('.') {
    (path, some(name)) => (try @find_section(path), name)
    (name, none) => (from, name)
  }

  Place { section, setting: try @find_setting(section, name) }
}

// Finds the settings that a reference stands for in a section.
pub fn Plant.locate_all(self, from: SectionId, reference: Reference) -> List<Place> {
  claim if succeeds { @are_named(result, from, reference) }

  match reference {
    :single(name) => [
      @locate(from, name) else fail Mistake { message: "there's no setting named `{name}`" },
    ]
    :starred(path, name) => @locate_starred(path, name)
  }
}

// Finds the settings that `PATH.*.NAME` stands for, in the order of the template's `*`.
fn Plant.locate_starred(self, path: Str, name: Str) -> List<Place> {
  claim if succeeds { @are_starred(result, path, name) }

  // It's refused only if the section is missing, has no subsections, or has one that lacks the
  // setting or can't be starred.
  claim if fails and @section_at(path.parts('.')) is some(named) {
    (every section: SectionId { @parent(section) != named }) or any section: SectionId {
      @parent(section) == named
        and (@in_force(section, name) is none or not @can_be_starred(section, name))
    }
  }

  outer = @find_section(path) else fail Mistake { message: "there's no section [{path}]" }
  sections = @children(outer)
  if sections.is_empty() { fail Mistake { message: "[{path}] has no subsections" } }

  var places = List<Place>()
  for section in sections {
    setting = @find_setting(section, name)
      else fail Mistake { message: "{@label(section)} has no setting named `{name}`" }
    places.push(Place { section, setting })
  }

  for section in sections { @check_starred(section, name) }
  places
}

// A group of wells, or a misspelled header, would otherwise count as one well at the default.
fn Plant.check_starred(self, id: SectionId, name: Str) {
  claim succeeds == @can_be_starred(id, name)

  if @section(id).header_line is none {
    fail Mistake {
      message: "{@label(id)} has no header of its own; check its spelling, or give it one",
    }
  }

  if @sets(id, name) { return }
  for inner in @sections_within(id) {
    if @sets(inner, name) {
      fail Mistake {
        message: "{@label(id)} only inherits `{name}`, but {@label(inner)} sets it; "
          + "give {@label(id)} its own",
      }
    }
  }
}

// A line such as `flow = wells.flow` counts as inheriting.
fn Plant.sets(self, id: SectionId, name: Str) -> Bool {
  claim result == @has_own(id, name)

  own = @section(id).own_settings.get(name) else return false
  reference = @setting(own).formula.lone_reference() else return true
  @find_default(own, reference) is none
}

// Finds what a reference means in a formula. A default that the formula builds on is worked out in
// the same section as the formula, as if it were inherited. A starred name never builds on one.
pub fn Plant.locate_inputs(self, place: Place, reference: Reference) -> List<Place> {
  claim if succeeds { @are_inputs(result, place, reference) }
  claim if reference is :single(name) { fails == (@input_of(place, name) is none) }

  if reference is :single(name) and @find_default(place.setting, name) is some(base) {
    return [Place { section: place.section, setting: base }]
  }

  @locate_all(place.section, reference)
}

fn Plant.find_default(self, id: SettingId, reference: Str) -> SettingId? {
  claim result == @default_named(id, reference)

  setting = @setting(id)
  (path, some(name)) = reference.cut_last('.') else return none
  if name != setting.name { return none }
  named = try @find_section(path)
  if @is_around(named, setting.section) { @find_setting(named, name) } else { none }
}

fn Plant.is_around(self, outer: SectionId, inner: SectionId) -> Bool {
  claim result == (@parent(inner) is some(parent) and @is_within(parent, outer))

  var id = inner
  while @section(id).parent is some(next) {
    invariant (@parent(id) is some(parent) and @is_within(parent, outer))
      == (@parent(inner) is some(parent) and @is_within(parent, outer))

    if next == outer { return true }
    id = next
  }

  false
}

// The defaults that a setting's formula builds on.
pub fn Plant.defaults_of(self, id: SettingId) -> List<SettingId> {
  claim every base in result { @builds_on(id, base) }

  @setting(id).formula.references.filter_map(reference => match reference {
    :single(name) => @find_default(id, name)
    :starred(_, _) => none
  })
}

// Whether a setting only names the default that it replaces, as `p = wells.p` does.
pub fn Plant.restates_default(self, id: SettingId) -> Bool {
  // In any section, that name then means just what would be inherited without the line.
  claim if result {
    @setting_at(id) is some(written)
      and written.formula.lone_reference() is some(name)
      and @parent(written.section) is some(around)
      and @in_force(around, written.name) is some(replaced)
      and every section: SectionId {
        @input_of(Place { section, setting: id }, name) == Place { section, setting: replaced }
      }
  }

  setting = @setting(id)
  setting.formula.lone_reference() is some(reference)
    and @find_default(id, reference) is some(base)
    and @section(setting.section).parent is some(parent)
    and @find_setting(parent, setting.name) == base
}

pub fn Plant.path(self, section: SectionId) -> Text {
  var names = List<Str>(), id = section
  while @section(id).parent is some(parent) {
    names.push(@section_name(id))
    id = parent
  }

  names.reversed().join(".")
}

// Names a section in a message or in the review.
pub fn Plant.label(self, section: SectionId) -> Text {
  if section == top { "the top level" } else { "[{@path(section)}]" }
}

pub fn Plant.full_name(self, id: SettingId) -> Text {
  setting = @setting(id)
  if setting.section == top { setting.name } else { "{@path(setting.section)}.{setting.name}" }
}
