// Checks each requirement in every section where it applies.
part compliance_needs

import ./audit
import ./plant { Place, Plant, Requirement, SectionId }
import ./quantity { Quantity }
import ./requirement { Comparison }
import ./resolver { Fault, Resolver }
import ./syntax { Problem }
import ./unit { AirPressure }

pub type Verdict =
  | holds
  | skipped(Text)     // with the name that the section lacks
  | broken(Text)      // with the comparison that fails, and its values
  | unworkable(Text)  // with the mistake in working it out

pub data Outcome { section: SectionId, verdict: Verdict }

pub data Checked { required: read Requirement, outcomes: List<Outcome> }

// Why a comparison can't be worked out. As in a Fault, it's incomplete if something is missing.
type Obstacle { message: Text, is_incomplete: Bool = false }

// The settings that a comparison names in one section, in order, with their exact values.
type Inputs { places: List<Place> = [], exact: List<Quantity> = [], air: AirPressure? = none }

pub fn check(edit values: Resolver, requirements: [Requirement]) -> List<Checked> {
  var all_checked = List<Checked>()
  for required in requirements {
    var outcomes = List<Outcome>()
    for section in values.plant.sections_within(required.section) {
      outcomes.push(Outcome { section, verdict: judge(edit values, section, required) })
    }

    all_checked.push(Checked { required, outcomes })
  }

  all_checked
}

// This goes on past a comparison that fails, since a later one may have the whole section skipped.
fn judge(edit values: Resolver, section: SectionId, required: Requirement) -> Verdict {
  var first_failure = Verdict.holds
  for comparison in required.comparisons {
    verdict = compare(edit values, section, comparison) catch obstacle {
      match find_lack(values.plant, section, comparison, obstacle) {
        some(name) => return :skipped(name)
        none => :unworkable(obstacle.message)
      }
    }

    if first_failure is :holds { first_failure = verdict }
  }

  first_failure
}

fn compare(edit values: Resolver, section: SectionId, comparison: Comparison) -> Verdict {
  inputs = look_up(edit values, section, comparison) catch Fault(fault) {
    fail obstacle_from(values.plant, section, fault)
  }

  sides = comparison.evaluate(inputs.exact, inputs.air) catch refusal {
    fail Obstacle { message: refusal.message(), is_incomplete: refusal.is_for_lack_of_air() }
  }

  if sides.is_true { :holds } else { :broken("`{comparison.written}` is false: {sides.text()}") }
}

fn look_up(edit values: Resolver, section: SectionId, comparison: Comparison) -> Inputs {
  var inputs = Inputs {}
  for reference in comparison.references() {
    place = values.plant.locate(section, reference)
      else fail Obstacle { message: "there's no setting named `{reference}`" }
    inputs.places.push(place)
    inputs.exact.push(values.value(place))
  }

  if comparison.needs_air() { inputs.air = values.air(section) }
  inputs
}

fn obstacle_from(settings: Plant, section: SectionId, fault: Fault) -> Obstacle {
  setting = settings.setting(fault.place.setting)
  is_local = fault.place.section == section
  where_from = if is_local { "" } else { " in {settings.label(fault.place.section)}" }
  Obstacle {
    message: "{setting.name}{where_from}, on line {setting.line}: {fault.message}",
    is_incomplete: is_local and fault.is_incomplete,
  }
}

// Each section where the requirement is broken is a problem. So is each mistake, however many
// sections it spoils.
pub fn Checked.problems(self, settings: Plant) -> List<Problem> {
  var complaints = List<Text>(), spoiled = Map<Text, List<SectionId>>()
  for outcome in @outcomes {
    match outcome.verdict {
      :holds | :skipped(_) => {}
      :broken(how) => complaints.push("is broken in {settings.label(outcome.section)}: {how}")
      :unworkable(why) => spoiled.get_or_insert(why, []).push(outcome.section)
    }
  }

  for why, sections in spoiled {
    complaints.push("can't be checked{audit.name_heirs(settings, sections)}: {why}")
  }

  if @outcomes.all(outcome => outcome.verdict is :skipped(_)) {
    some(Outcome { section, verdict: :skipped(name) }) =
      @outcomes.last() else panic("a requirement applies in its own section")
    complaints.push("is skipped everywhere: {settings.label(section)} has no `{name}`")
  }

  complaints.map(complaint => Problem {
    source: :settings,
    line: @required.line,
    message: "the requirement {complaint}",
  })
}
