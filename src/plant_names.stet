// Finds the section or the settings that a name stands for.
part of plant

pub fn Plant.find_section(self, path: Str) -> SectionId? {
  claim result == @section_at(path.parts('.'))

  var id = top
  spec names = path.parts('.')
  spec var done = 0
  for name in path.split('.') {
    invariant 0 <= done <= names.size and _rest.remaining() == names[done..]
    invariant @section_at(names[..done]) == id

    spec done += 1
    proof missing_stays_missing(self, names, done)
    prove names[..done][..done - 1] == names[..done - 1] and names[done - 1] == name
    id = try @section(id).children.get(name)
  }

  id
}

// Finds the section's own setting of that name, or else the nearest default.
pub fn Plant.find_setting(self, section: SectionId, name: Str) -> SettingId? {
  claim result == @in_force(section, name)

  // It's a setting of that name, from this section or one around it.
  claim if result is some(id) {
    @setting_at(id) is some(found) and found.name == name and @is_within(section, found.section)
  }

  // Any other such setting is farther out, so no override is ever passed over.
  claim every index, other in @settings {
    if other.name == name and @is_within(section, other.section) and result != SettingId(index) {
      result is some(id)
        and @setting_at(id) is some(found)
        and @parent(found.section) is some(around)
        and @is_within(around, other.section)
    }
  }

  var id = section
  loop {
    invariant @in_force(id, name) == @in_force(section, name)
    invariant every outer: SectionId {
      if @is_within(id, outer) { @is_within(section, outer) }
    }

    invariant every other in @settings {
      if other.name == name and @is_within(section, other.section) { @is_within(id, other.section) }
    }

    if @section(id).own_settings.get(name) is some(found) { return found }
    id = try @section(id).parent
  }
}

// Finds what a name means in a section. A dotted name starts from the top, wherever it's written.
pub fn Plant.locate(self, from: SectionId, reference: Str) -> Place? {
  claim result == @place_of(from, reference)

  (section, name) = match reference.cut_last('.') {
    (path, some(name)) => (try @find_section(path), name)
    (name, none) => (from, name)
  }

  Place { section, setting: try @find_setting(section, name) }
}

// Finds the settings that a reference stands for in a section.
pub fn Plant.locate_all(self, from: SectionId, reference: Reference) -> List<Place> {
  claim if succeeds { @are_named(result, from, reference) }

  match reference {
    :single(name) => [
      @locate(from, name) else fail Mistake { message: "there's no setting named `{name}`" },
    ]
    :starred(path, name) => @locate_starred(path, name)
  }
}

// Finds what a reference means in a formula. A default that the formula builds on is worked out in
// the same section as the formula, as if it were inherited. A starred name never builds on one.
pub fn Plant.locate_inputs(self, place: Place, reference: Reference) -> List<Place> {
  claim if succeeds { @are_inputs(result, place, reference) }
  claim if reference is :single(name) { fails == (@input_of(place, name) is none) }

  if reference is :single(name) and @find_default(place.setting, name) is some(base) {
    return [Place { section: place.section, setting: base }]
  }

  @locate_all(place.section, reference)
}
