// What it means for a name to stand for a setting, which the lookups are proved against.
part of plant

pub spec fn Plant.setting_at(self, id: SettingId) -> Setting? { @settings.get(Int(id)) }

pub spec fn Plant.name_at(self, id: SectionId) -> Text? { @sections.get(Int(id))?.name }

pub spec fn Plant.parent(self, id: SectionId) -> SectionId? { @sections.get(Int(id))?.parent }

// Whether `inner` is `outer`, or is nested in it at any depth.
pub spec fn Plant.is_within(self, inner: SectionId, outer: SectionId) -> Bool {
  decreases max(Int(inner), 0)
  claim if result { Int(outer) <= Int(inner) }

  inner == outer or (@parent(inner) is some(parent) and @is_within(parent, outer))
}

// The setting of that name that's in force in a section. `find_setting` claims what that means.
pub spec fn Plant.in_force(self, id: SectionId, name: Str) -> SettingId? {
  decreases max(Int(id), 0)
  claim if result is some(found) { 0 <= @section_number(found) <= Int(id) }

  section = try @sections.get(Int(id))
  section.own_settings.get(name) else @in_force(try section.parent, name)
}

// The section that these names lead to, from the top.
pub spec fn Plant.section_at(self, names: [[u8]]) -> SectionId? {
  name = names.last() else return top
  parent = try @section_at(names[..names.size - 1])
  SectionId(try @sections.find_where(section => section.parent == parent and section.name == name))
}

proof fn missing_stays_missing(plant: Plant, names: [[u8]], count: Int) {
  require 0 <= count <= names.size
  claim if plant.section_at(names[..count]) is none { plant.section_at(names) is none }

  if count < names.size { missing_stays_missing(plant, names[..names.size - 1], count) }
}

pub spec fn Plant.place_of(self, from: SectionId, reference: Str) -> Place? {
  opaque

  match reference.cut_last('.') {
    (name, none) => Place { section: from, setting: try @in_force(from, name) }
    (path, some(name)) => {
      section = try @section_at(path.parts('.'))
      Place { section, setting: try @in_force(section, name) }
    }
  }
}

// The default that a name in a setting's formula builds on. That takes a dotted name that ends in
// the setting's own, and whose section is around the one where the setting is written.
spec fn Plant.default_named(self, id: SettingId, reference: Str) -> SettingId? {
  opaque

  setting = try @setting_at(id)
  (path, some(name)) = reference.cut_last('.') else return none
  named = try @section_at(path.parts('.'))
  is_around = @is_within(try @parent(setting.section), named)
  if name == setting.name and is_around { @in_force(named, name) } else { none }
}

spec fn Plant.builds_on(self, id: SettingId, base: SettingId) -> Bool {
  opaque

  claim if result { 0 <= @section_number(base) < @section_number(id) }

  @setting_at(id) is some(setting) and any reference in setting.formula.references {
    reference is :single(name) and @default_named(id, name) == base
  }
}

// Whether a setting is `base`, or builds on it through any number of overrides.
pub spec fn Plant.leads_to(self, id: SettingId, base: SettingId) -> Bool {
  decreases max(@section_number(id), 0)

  id == base or any next: SettingId { @builds_on(id, next) and @leads_to(next, base) }
}

// A section has a lower number than those inside it, which is why a stack of overrides has an end.
spec fn Plant.section_number(self, id: SettingId) -> Int { Int(@setting_at(id)?.section else top) }

// What a name means in the formula at a place.
pub spec fn Plant.input_of(self, place: Place, reference: Str) -> Place? {
  opaque

  base = @default_named(place.setting, reference) else return @place_of(place.section, reference)
  Place { section: place.section, setting: base }
}

// Whether a section has a line for that name, other than one that only names a default.
spec fn Plant.has_own(self, id: SectionId, name: Str) -> Bool {
  opaque

  own = @sections.get(Int(id))?.own_settings.get(name) else return false
  written = @setting_at(own)?.formula else return false
  not (written.only_name() is some(reference) and @default_named(own, reference) is not none)
}

// Whether a section was declared, and no default stands in for a value that's set inside it.
spec fn Plant.can_be_starred(self, id: SectionId, name: Str) -> Bool {
  opaque

  @sections.get(Int(id))?.header_line is not none and every inner: SectionId {
    if @is_within(inner, id) and @has_own(inner, name) { @has_own(id, name) }
  }
}

// Whether these are the setting of that name as each direct subsection has it, with none left out,
// none twice and nothing else. There has to be a subsection.
spec fn Plant.are_starred(self, places: [Place], path: Str, name: Str) -> Bool {
  opaque

  outer = @section_at(path.parts('.')) else return false
  places.size > 0
    and (every place in places {
      @parent(place.section) == outer
        and @in_force(place.section, name) == place.setting
        and @can_be_starred(place.section, name)
    })
    and every section: SectionId {
      if @parent(section) == outer { places.count(place => place.section == section) == 1 }
    }
}

// Whether these are the settings that a reference stands for in a section.
pub spec fn Plant.are_named(self, places: [Place], from: SectionId, reference: Reference) -> Bool {
  match reference {
    :single(name) => places is [only] and @place_of(from, name) == only
    :starred(path, name) => @are_starred(places, path, name)
  }
}

// The same in the formula at a place.
pub spec fn Plant.are_inputs(self, places: [Place], place: Place, reference: Reference) -> Bool {
  match reference {
    :single(name) => places is [only] and @input_of(place, name) == only
    :starred(path, name) => @are_starred(places, path, name)
  }
}

// Whether the formula at a place has a name that stands for the input.
pub spec fn Plant.reads(self, place: Place, input: Place) -> Bool {
  opaque

  @setting_at(place.setting) is some(setting)
    and any reference in setting.formula.references { @stands_for(place, reference, input) }
}

pub spec fn Plant.stands_for(self, place: Place, reference: Reference, input: Place) -> Bool {
  opaque

  match reference {
    :single(name) => @input_of(place, name) == input
    :starred(path, name) => @section_at(path.parts('.')) is some(outer)
      and @parent(input.section) == outer
      and @in_force(input.section, name) == input.setting
  }
}

// Whether a place is the ancestor, or is worked out from it through at most that many formulas.
pub spec fn Plant.comes_from(self, place: Place, ancestor: Place, steps: Int) -> Bool {
  decreases max(steps, 0)

  place == ancestor
    or (steps > 0 and any user: Place {
      @reads(user, ancestor) and @comes_from(place, user, steps - 1)
    })
}

proof fn children_reach_all(plant: Plant, found: [SectionId], inner: SectionId, outer: SectionId) {
  require found.has(outer)
  require every section in found {
    every child: SectionId {
      if plant.parent(child) == section { found.has(child) }
    }
  }

  decreases max(Int(inner), 0)
  claim if plant.is_within(inner, outer) { found.has(inner) }

  if plant.parent(inner) is some(parent) { children_reach_all(plant, found, parent, outer) }
}
