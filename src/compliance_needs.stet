// What a comparison needs from a section, directly or through other settings.
part of compliance

type Needs { section: SectionId, places: Set<Place> = Set(), has_gauge_number: Bool = false }

// Finds a plain name or an air pressure that a comparison needs and the section lacks. The obstacle
// alone doesn't tell: it's only the first that was met, and it may be for another section's air.
fn find_lack(
  settings: Plant,
  section: SectionId,
  comparison: Comparison,
  obstacle: Obstacle,
) -> Text? {
  var needs = Needs { section }, next = 0
  if comparison.needs_air() { needs.add_air(settings) }
  for reference in comparison.references() {
    needs.add(settings.locate_all(section, reference)) catch _ {
      if reference.plain_name() is some(name) { return name }
    }
  }

  while next < needs.places.size {
    place = needs.places.key_at(next)
    next += 1
    written = settings.setting(place.setting).formula
    if written.needs_air() { needs.add_air(settings) }
    for reference in written.references {
      needs.add(settings.locate_inputs(place, reference)) catch _ {
        if reference.plain_name() is some(name) { return name }
      }
    }
  }

  lacks_air = needs.has_gauge_number and settings.locate(section, resolver.air_name) is none
  if lacks_air and obstacle.is_incomplete { resolver.air_name } else { none }
}

fn Needs.add(edit self, found: [Place]) {
  for place in found {
    if place.section == @section { @places.add(place) }
  }
}

// Gauge pressures can be compared with one another, so a missing air pressure isn't a lack yet.
fn Needs.add_air(edit self, settings: Plant) {
  @has_gauge_number = true
  if settings.locate(@section, resolver.air_name) is some(air) { @places.add(air) }
}

// The settings that the requirements need in the sections where they hold.
pub fn needed_settings(settings: Plant, all_checked: [Checked]) -> Set<SettingId> {
  var places = Set<Place>(), next = 0
  for checked in all_checked {
    comparisons = checked.required.comparisons
    references = comparisons.flat_map(comparison => comparison.references())
    needs_air = comparisons.any(comparison => comparison.needs_air())
    for outcome in checked.outcomes {
      if outcome.verdict is not :holds { continue }
      if needs_air and settings.locate(outcome.section, resolver.air_name) is some(air) {
        places.add(air)
      }

      for reference in references {
        places.extend(settings.locate_all(outcome.section, reference)) catch _ {
          panic("a requirement that holds has its inputs")
        }
      }
    }
  }

  while next < places.size {
    places.extend(resolver.inputs_of(settings, places.key_at(next)))
    next += 1
  }

  Set.of(places.map(place => place.setting))
}
