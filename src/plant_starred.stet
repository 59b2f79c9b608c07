// Starred names, such as `wells.*.flow`, and the subsections that one may not take in.
part of plant

// Finds the settings that `PATH.*.NAME` stands for, in the order of the template's `*`.
fn Plant.locate_starred(self, path: Str, name: Str) -> List<Place> {
  claim if succeeds { @are_starred(result, path, name) }

  // It's refused only if the section is missing, has no subsections, or has one that lacks the
  // setting or can't be starred.
  claim if fails and @section_at(path.parts('.')) is some(named) {
    (every section: SectionId { @parent(section) != named }) or any section: SectionId {
      @parent(section) == named
        and (@in_force(section, name) is none or not @can_be_starred(section, name))
    }
  }

  outer = @find_section(path) else fail Mistake { message: "there's no section [{path}]" }
  sections = @children(outer)
  if sections.is_empty() { fail Mistake { message: "[{path}] has no subsections" } }

  var places = List<Place>()
  for section in sections {
    setting = @find_setting(section, name)
      else fail Mistake { message: "{@label(section)} has no setting named `{name}`" }
    places.push(Place { section, setting })
  }

  for section in sections { @check_starred(section, name) }
  places
}

// A group of wells, or a misspelled header, would otherwise count as one well at the default.
fn Plant.check_starred(self, id: SectionId, name: Str) {
  claim succeeds == @can_be_starred(id, name)

  if @section(id).header_line is none {
    fail Mistake {
      message: "{@label(id)} has no header of its own; check its spelling, or give it one",
    }
  }

  if @sets_own_value(id, name) { return }
  for inner in @sections_within(id) {
    if @sets_own_value(inner, name) {
      fail Mistake {
        message: "{@label(id)} only inherits `{name}`, but {@label(inner)} sets it; "
          + "give {@label(id)} its own",
      }
    }
  }
}

// A line that only names a default counts as inheriting, even if it passes over a nearer one, since
// it can still hide a well's value. `restates_default` is stricter.
fn Plant.sets_own_value(self, id: SectionId, name: Str) -> Bool {
  claim result == @has_own(id, name)

  @section(id).own_settings.get(name) is some(own) and @lone_default(own) is none
}
