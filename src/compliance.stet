// Checks each requirement in every section where it applies, with the exact values and after
// rounding.
part compliance_needs, compliance_rules

import ./choices { Combination, max_combinations }
import ./dependencies
import ./exports { Exports, Input }
import ./formula { Values }
import ./plan { Controller }
import ./plant { Place, Plant, Requirement, SectionId, SettingId }
import ./quantity { Quantity }
import ./requirement { Comparison }
import ./resolver { Fault, Resolver }
import ./syntax { Mistake, Problem, Reference }
import ./unit { AirPressure }

pub type Verdict =
  | holds
  | skipped(Text)      // with the name that the section lacks
  | unskippable(Text)  // with what it lacks, and why it can't be skipped
  | broken(Text)       // with the comparison that fails, and its values
  | uncheckable(Text)  // with the mistake in working it out

pub data Outcome { section: SectionId, verdict: Verdict }

pub data Checked { required: read Requirement, outcomes: List<Outcome> }

// Why a comparison can't be worked out. As in a Fault, it's incomplete if something is missing.
type Obstacle { message: Text, is_incomplete: Bool = false }

// The settings for each of a comparison's references in one section, and its gauge numbers' air.
type Inputs { named: List<List<Input>> = [], air: AirPressure? = none }

pub fn check(
  edit values: Resolver,
  requirements: [Requirement],
  controllers: [Controller],
) -> List<Checked> {
  from requirements
  claim values.extends(old values)
  claim are_checks_of(result, requirements, values, controllers)

  if requirements.is_empty() { return [] }  // This saves converting every number back.

  exported = Exports(values.plant, controllers)
  var all_checked = List<Checked>()
  for done, required in requirements {
    invariant values.extends(old values) and all_checked.size == done
    invariant every at, checked in all_checked {
      identical(checked.required, requirements[at]) and checked.is_sound(values, exported)
    }

    all_checked.push(check_sections(edit values, exported, required))
  }

  all_checked
}

fn check_sections(edit values: Resolver, exported: Exports, required: Requirement) -> Checked {
  from required
  claim values.extends(old values)
  claim identical(result.required, required) and result.is_sound(values, exported)

  sections = values.plant.sections_within(required.section)
  var outcomes = List<Outcome>()
  for done, section in sections {
    invariant values.extends(old values) and outcomes.size == done
    invariant every at, outcome in outcomes {
      outcome.section == sections[at] and outcome.is_sound(values, exported, required)
    }

    outcomes.push(Outcome { section, verdict: judge(edit values, exported, section, required) })
  }

  Checked { required, outcomes }
}

// This goes on past a comparison that fails, since a later one may have the whole section skipped.
fn judge(
  edit values: Resolver,
  exported: Exports,
  section: SectionId,
  required: Requirement,
) -> Verdict {
  claim values.extends(old values)
  claim Outcome { section, verdict: result }.is_sound(values, exported, required)

  var first_failure = Verdict.holds
  for comparison in required.comparisons {
    invariant values.extends(old values) and first_failure is not :skipped(_)

    verdict = compare(edit values, exported, section, comparison) catch obstacle {
      match find_lack(values.plant, section, comparison, obstacle) {
        some(name) => return skip(values.plant, exported, section, required, name)
        none => :uncheckable(obstacle.message)
      }
    }

    if first_failure is :holds { first_failure = verdict }
  }

  first_failure
}

// A section can't be skipped if it exports a setting that the requirement names without dots, or
// one that's worked out from such a setting.
fn skip(
  settings: Plant,
  exported: Exports,
  section: SectionId,
  required: Requirement,
  lacking: Str,
) -> Verdict {
  claim result is :unskippable(_)
    or (result is :skipped(_) and every comparison in required.comparisons {
      exports_allow_skipping(settings, exported, section, comparison)
    })

  for comparison in required.comparisons {
    for reference in comparison.references() {
      if reference.plain_name() is some(name)
          and settings.locate(section, name) is some(place)
          and exported.lineage.find_export(place) is some(sent) {
        how = if sent == place { "" } else { " and is worked out from `{name}`" }
        return :unskippable(
          "`{settings.setting(sent.setting).name}` is exported from there{how}, "
            + "but there's no `{lacking}`"
        )
      }
    }
  }

  :skipped(lacking)
}

fn compare(
  edit values: Resolver,
  exported: Exports,
  section: SectionId,
  comparison: Comparison,
) -> Verdict {
  claim values.extends(old values)
  claim if succeeds { result is not :skipped(_) }
  claim if succeeds and result is :holds { is_met(values, exported, section, comparison) }

  inputs = look_up(edit values, section, comparison) catch Fault(fault) {
    fail obstacle_from(values.plant, section, fault)
  }

  exact = inputs.named.map(group => group.map(input => input.exact))
  sides = comparison.evaluate(exact, inputs.air) catch refusal {
    fail Obstacle { message: refusal.message(), is_incomplete: refusal.is_for_lack_of_air() }
  }

  if not sides.is_true {
    return :broken("`{comparison.written}` is false: {sides.text()}")
  }

  compare_rounded(exported, comparison, inputs)
}

fn compare_rounded(exported: Exports, comparison: Comparison, inputs: Inputs) -> Verdict {
  claim result is not :skipped(_)
  claim if result is :holds { inputs.survives_rounding(exported, comparison) }

  all_named = inputs.all_named()
  offered = exported.choices_for(all_named)
  places = offered.places()
  count = offered.count_combinations(places) else return :uncheckable(
    "`{comparison.written}` has more than {max_combinations.with_commas()} combinations"
      + " of exported values"
  )

  for number in 0..count {
    invariant every wanted: Combination {
      if offered.number_of(places, wanted) < number and inputs.can_become(exported, wanted) {
        comparison.is_true_of(inputs.with_values(wanted), inputs.air)
      }
    }

    chosen = offered.combination(places, number)
    prove every wanted: Combination {
      if offered.number_of(places, wanted) == number and inputs.can_become(exported, wanted) {
        every input in all_named { wanted.get(input.place) == chosen.get(input.place) }
      }
    }

    prove every wanted: Combination {
      if offered.number_of(places, wanted) == number and inputs.can_become(exported, wanted) {
        inputs.with_values(wanted) == inputs.with_values(chosen)
      }
    } by {
      same_values(inputs, wanted, chosen)
    }

    if find_failure(comparison, inputs.replaced(chosen), inputs.air) is some(why) {
      fields = exported.name_fields(all_named, chosen)
      return :broken("`{comparison.written}` fails after rounding for {fields}: {why}")
    }
  }

  :holds
}

fn Inputs.all_named(self) -> List<Input> {
  claim every group in @named {
    every input in group { result.has(input) }
  }

  claim every input in result {
    any group in @named { group.has(input) }
  }

  @named.flat_map(group => group)
}

fn Inputs.replaced(self, chosen: Combination) -> List<Values> {
  claim result == @with_values(chosen)

  @named.map(group => group.map(input => chosen.get(input.place) else input.exact))
}

// Rounding can also leave a side with no value, as when a divisor rounds to 0.
fn find_failure(comparison: Comparison, rounded: [Values], air: AirPressure?) -> Text? {
  claim if result is none { comparison.is_true_of(rounded, air) }

  sides = comparison.evaluate(rounded, air) catch refusal { return refusal.message() }
  if sides.is_true { none } else { sides.text() }
}

fn look_up(edit values: Resolver, section: SectionId, comparison: Comparison) -> Inputs {
  claim values.extends(old values)
  claim if succeeds { result.is_from(values, section, comparison) }

  var inputs = Inputs {}
  for done, reference in comparison.references() {
    invariant inputs.has_values_of(values, section, comparison.names()[..done])

    places = values.plant.locate_all(section, reference) catch mistake {
      fail Obstacle { message: mistake.message }
    }

    inputs.named.push(inputs_at(edit values, places))
  }

  if comparison.needs_air() { inputs.air = values.air(section) }
  inputs
}

fn inputs_at(edit values: Resolver, places: [Place]) -> List<Input> {
  claim values.extends(old values)
  claim if succeeds { result.map(input => input.place) == places }
  claim if succeeds {
    every input in result { values.solved(input.place) == input.exact }
  }

  var found = List<Input>()
  for place in places { found.push(Input { place, exact: values.value(place) }) }
  found
}

fn obstacle_from(settings: Plant, section: SectionId, fault: Fault) -> Obstacle {
  setting = settings.setting(fault.place.setting)
  is_local = fault.place.section == section
  where_from = if is_local { "" } else { " in {settings.label(fault.place.section)}" }
  Obstacle {
    message: "{setting.name}{where_from}, on line {setting.line}: {fault.message}",
    is_incomplete: is_local and fault.is_incomplete,
  }
}

// Each section where the requirement is broken is a problem. So is each mistake, however many
// sections it spoils.
pub fn Checked.problems(self, settings: Plant) -> List<Problem> {
  claim result.is_empty() == @passes()

  var complaints = List<Text>(), spoiled = Map<Text, List<SectionId>>()
  for done, outcome in @outcomes {
    invariant (complaints.is_empty() and spoiled.is_empty())
      == every at in 0..done { @outcomes[at].verdict is :holds | :skipped(_) }

    match outcome.verdict {
      :holds | :skipped(_) => {}
      :unskippable(why) =>
        complaints.push("can't be skipped in {settings.label(outcome.section)}: {why}")
      :broken(how) => complaints.push("is broken in {settings.label(outcome.section)}: {how}")
      :uncheckable(why) => spoiled.get_or_insert(why, []).push(outcome.section)
    }
  }

  for why, sections in spoiled {
    complaints.push("can't be checked in {settings.labels(sections)}: {why}")
  }

  if @outcomes.all(outcome => outcome.verdict is :skipped(_)) {
    some(Outcome { section, verdict: :skipped(name) }) =
      @outcomes.last() else panic("a requirement applies in its own section")
    complaints.push("is skipped everywhere: {settings.label(section)} has no `{name}`")
  }

  complaints.map(complaint => Problem {
    file: :settings,
    line: @required.line,
    message: "the requirement {complaint}",
  })
}
