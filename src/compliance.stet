// Checks each requirement in every section where it applies, with the exact values and after
// rounding.
part compliance_needs

import ./audit
import ./exports { Combination, Exports, max_combinations }
import ./plan { Controller }
import ./plant { Place, Plant, Requirement, SectionId, SettingId }
import ./quantity { Quantity }
import ./requirement { Comparison }
import ./resolver { Fault, Resolver }
import ./syntax { Problem }
import ./unit { AirPressure }

pub type Verdict =
  | holds
  | skipped(Text)     // with the name that the section lacks
  | unchecked(Text)   // with what it lacks, and why it can't be skipped
  | broken(Text)      // with the comparison that fails, and its values
  | unworkable(Text)  // with the mistake in working it out

pub data Outcome { section: SectionId, verdict: Verdict }

pub data Checked { required: read Requirement, outcomes: List<Outcome> }

// Why a comparison can't be worked out. As in a Fault, it's incomplete if something is missing.
type Obstacle { message: Text, is_incomplete: Bool = false }

// The settings that a comparison names in one section, in order, with their exact values.
type Inputs { places: List<Place> = [], exact: List<Quantity> = [], air: AirPressure? = none }

pub fn check(
  edit values: Resolver,
  requirements: [Requirement],
  controllers: [Controller],
) -> List<Checked> {
  from requirements

  if requirements.is_empty() { return [] }  // This saves converting every number back.

  exported = Exports(controllers)
  var all_checked = List<Checked>()
  for required in requirements {
    var outcomes = List<Outcome>()
    for section in values.plant.sections_within(required.section) {
      outcomes.push(Outcome { section, verdict: judge(edit values, exported, section, required) })
    }

    all_checked.push(Checked { required, outcomes })
  }

  all_checked
}

// This goes on past a comparison that fails, since a later one may have the whole section skipped.
fn judge(
  edit values: Resolver,
  exported: Exports,
  section: SectionId,
  required: Requirement,
) -> Verdict {
  var first_failure = Verdict.holds
  for comparison in required.comparisons {
    verdict = compare(edit values, exported, section, comparison) catch obstacle {
      match find_lack(values.plant, section, comparison, obstacle) {
        some(name) => return skip(values.plant, exported, section, required, name)
        none => :unworkable(obstacle.message)
      }
    }

    if first_failure is :holds { first_failure = verdict }
  }

  first_failure
}

// A section can't be skipped if it exports a setting that the requirement names without dots.
fn skip(
  settings: Plant,
  exported: Exports,
  section: SectionId,
  required: Requirement,
  lacking: Str,
) -> Verdict {
  for comparison in required.comparisons {
    for name in comparison.references() {
      if not name.has('.')
          and settings.locate(section, name) is some(place)
          and exported.has(place) {
        return :unchecked("`{name}` is exported from there, but there's no `{lacking}`")
      }
    }
  }

  :skipped(lacking)
}

fn compare(
  edit values: Resolver,
  exported: Exports,
  section: SectionId,
  comparison: Comparison,
) -> Verdict {
  inputs = look_up(edit values, section, comparison) catch Fault(fault) {
    fail obstacle_from(values.plant, section, fault)
  }

  sides = comparison.evaluate(inputs.exact, inputs.air) catch refusal {
    fail Obstacle { message: refusal.message(), is_incomplete: refusal.is_for_lack_of_air() }
  }

  if not sides.is_true {
    return :broken("`{comparison.written}` is false: {sides.text()}")
  }

  compare_rounded(exported, comparison, inputs)
}

fn compare_rounded(exported: Exports, comparison: Comparison, inputs: Inputs) -> Verdict {
  places = exported.among(inputs.places)
  count = exported.count_combinations(places) else return :unworkable(
    "`{comparison.written}` has more than {max_combinations.with_commas()} combinations"
      + " of exported values"
  )

  for number in 0..count {
    chosen = exported.combination(places, number)
    if find_failure(comparison, inputs.replaced(chosen), inputs.air) is some(why) {
      fields = exported.name_fields(chosen)
      return :broken("`{comparison.written}` fails after rounding for {fields}: {why}")
    }
  }

  :holds
}

fn Inputs.replaced(self, chosen: Combination) -> List<Quantity> {
  List.filled_by(@places.size, at => chosen.get(@places[at]) else @exact[at])
}

// Rounding can also leave a side with no value, as when a divisor rounds to 0.
fn find_failure(comparison: Comparison, rounded: [Quantity], air: AirPressure?) -> Text? {
  sides = comparison.evaluate(rounded, air) catch refusal { return refusal.message() }
  if sides.is_true { none } else { sides.text() }
}

fn look_up(edit values: Resolver, section: SectionId, comparison: Comparison) -> Inputs {
  var inputs = Inputs {}
  for reference in comparison.references() {
    place = values.plant.locate(section, reference)
      else fail Obstacle { message: "there's no setting named `{reference}`" }
    inputs.places.push(place)
    inputs.exact.push(values.value(place))
  }

  if comparison.needs_air() { inputs.air = values.air(section) }
  inputs
}

fn obstacle_from(settings: Plant, section: SectionId, fault: Fault) -> Obstacle {
  setting = settings.setting(fault.place.setting)
  is_local = fault.place.section == section
  where_from = if is_local { "" } else { " in {settings.label(fault.place.section)}" }
  Obstacle {
    message: "{setting.name}{where_from}, on line {setting.line}: {fault.message}",
    is_incomplete: is_local and fault.is_incomplete,
  }
}

// Each section where the requirement is broken is a problem. So is each mistake, however many
// sections it spoils.
pub fn Checked.problems(self, settings: Plant) -> List<Problem> {
  var complaints = List<Text>(), spoiled = Map<Text, List<SectionId>>()
  for outcome in @outcomes {
    match outcome.verdict {
      :holds | :skipped(_) => {}
      :unchecked(why) =>
        complaints.push("can't be skipped in {settings.label(outcome.section)}: {why}")
      :broken(how) => complaints.push("is broken in {settings.label(outcome.section)}: {how}")
      :unworkable(why) => spoiled.get_or_insert(why, []).push(outcome.section)
    }
  }

  for why, sections in spoiled {
    complaints.push("can't be checked{audit.name_heirs(settings, sections)}: {why}")
  }

  if @outcomes.all(outcome => outcome.verdict is :skipped(_)) {
    some(Outcome { section, verdict: :skipped(name) }) =
      @outcomes.last() else panic("a requirement applies in its own section")
    complaints.push("is skipped everywhere: {settings.label(section)} has no `{name}`")
  }

  complaints.map(complaint => Problem {
    source: :settings,
    line: @required.line,
    message: "the requirement {complaint}",
  })
}
