// What a comparison needs from a section, directly or through other settings.
part of compliance

// A plain name that's needed, and that the section lacks.
type Lack { name: Text }

// Finds a plain name or an air pressure that a comparison needs and the section lacks. The obstacle
// alone doesn't tell: it's only the first that was met, and it may be for another section's air.
fn find_lack(
  settings: Plant,
  section: SectionId,
  comparison: Comparison,
  obstacle: Obstacle,
) -> Text? {
  needed = all_needs(settings, section, comparison) catch lack { return lack.name }
  has_gauge_number = comparison.needs_air()
    or needed.any(place => settings.setting(place.setting).formula.needs_air())

  // Gauge pressures can be compared with one another, so having no air pressure isn't always a
  // lack.
  lacks_air = has_gauge_number and settings.locate(section, plant.air_name) is none
  if lacks_air and obstacle.is_incomplete { plant.air_name } else { none }
}

// The settings of this section that a comparison needs, in any number of steps.
fn all_needs(settings: Plant, section: SectionId, comparison: Comparison) -> List<Place> {
  direct = direct_needs(
    settings,
    section,
    comparison.needs_air(),
    comparison.references(),
    reference => settings.locate_all(section, reference),
  )
  dependencies.walk(direct, place => {
    written = settings.setting(place.setting).formula
    direct_needs(
      settings,
      section,
      written.needs_air(),
      written.references,
      reference => settings.locate_inputs(place, reference),
    )
  })
}

// Unlike `dependencies.named_and_air`, this is for formulas that may have no value. It stays in the
// section, and fails only for a plain name, since nothing else that's missing is a reason to skip.
fn direct_needs(
  settings: Plant,
  section: SectionId,
  needs_air: Bool,
  references: [Reference],
  locate: fn(Reference) -> List<Place> fails Mistake,
) -> List<Place> {
  var needs = List<Place>()
  if needs_air and settings.locate(section, plant.air_name) is some(air) { needs.push(air) }
  for reference in references {
    needs.append(locate(reference)) catch _ {
      if reference.plain_name() is some(name) { fail Lack { name } }
    }
  }

  needs.retain(place => place.section == section)
  needs
}

// All that the requirements are worked out from where they hold, in any section, air included.
pub fn used_settings(settings: Plant, all_checked: [Checked]) -> Set<SettingId> {
  var starts = Set<Place>()
  for checked in all_checked {
    comparisons = checked.required.comparisons
    references = comparisons.flat_map(comparison => comparison.references())
    needs_air = comparisons.any(comparison => comparison.needs_air())
    for outcome in checked.outcomes {
      if outcome.verdict is not :holds { continue }
      if needs_air and settings.locate(outcome.section, plant.air_name) is some(air) {
        starts.add(air)
      }

      for reference in references {
        starts.extend(settings.locate_all(outcome.section, reference)) catch _ {
          panic("a requirement that holds has its inputs")
        }
      }
    }
  }

  used = dependencies.walk(starts.keys(), place => dependencies.named_and_air(settings, place))
  Set.of(used.map(place => place.setting))
}
