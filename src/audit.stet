// Checks every setting, whether or not a controller uses it, and words the faults.
import ./plant { Place, Plant, SectionId, SettingId }
import ./resolver { Fault, Resolver }
import ./syntax { Problem }

// Whether the setting has a value in its own section, or in one that inherits it or builds on it.
spec fn works_somewhere(values: Resolver, setting: SettingId) -> Bool {
  values.plant.setting_at(setting) is some(written) and any section: SectionId {
    values.plant.in_force(section, written.name) is some(in_force)
      and values.plant.leads_to(in_force, setting)
      and values.has_solved(Place { section, setting })
  }
}

pub fn find_faults(edit values: Resolver) -> List<Fault> {
  claim values.extends(old values)
  claim if result.is_empty() {
    every id: SettingId {
      if values.plant.setting_at(id) is not none {
        works_somewhere(values, id) or values.plant.restates_default(id)
      }
    }
  }

  var faults = List<Fault>()
  for done, setting in values.plant.setting_ids() {
    // Without these, the proof takes a long search.
    invariant values.extends(old values)
    invariant if faults.is_empty() {
      every at in 0..done {
        works_somewhere(values, SettingId(at)) or values.plant.restates_default(SettingId(at))
      }
    }

    if find_fault(edit values, setting) is some(fault) { faults.push(fault) }
  }

  faults
}

// A setting has to work where it's written. The exception is a default that needs something from
// the sections that inherit it or build on it, which has to work in at least one of those.
fn find_fault(edit values: Resolver, setting: SettingId) -> Fault? {
  claim values.extends(old values)
  claim if result is none {
    works_somewhere(values, setting) or values.plant.restates_default(setting)
  }

  // Such a line has to export the same as no line, and its default is checked in its own right.
  if values.plant.restates_default(setting) { return none }

  written = values.plant.setting(setting)
  var fault = try fault_at(edit values, Place { section: written.section, setting })
  if not fault.is_incomplete { return fault }

  // An outright mistake is reported before anything that's only missing. Otherwise the last fault
  // is kept, and since this goes level by level, it's from the deepest section, which lacks the
  // least.
  var sections: List<SectionId> = [written.section], next = 0
  var built_on_it = Set.of([setting])  // An override is reached after the defaults that it names.
  while next < sections.size {
    invariant every id in built_on_it { values.plant.leads_to(id, setting) }

    for section in values.plant.children(sections[next]) {
      sections.push(section)
      in_force = values.plant.find_setting(section, written.name) else panic("it has a default")
      if not built_on_it.has(in_force) {
        if not values.plant.defaults_of(in_force).any(base => built_on_it.has(base)) { continue }
        built_on_it.add(in_force)
      }

      in_heir = try fault_at(edit values, Place { section, setting })
      if fault.is_incomplete { fault = in_heir }
    }

    next += 1
  }

  fault
}

fn fault_at(edit values: Resolver, place: Place) -> Fault? {
  _ = values.value(place) catch fault { return fault }
  none
}

// Makes one problem of each mistake, however many formulas and sections it spoils.
pub fn problems(settings: Plant, faults: [Fault]) -> List<Problem> {
  claim result.is_empty() == faults.is_empty()

  var spoiled = Map<(SettingId, Text), Set<SectionId>>()
  for fault in faults {
    spoiled.get_or_insert((fault.place.setting, fault.message), Set()).add(fault.place.section)
  }

  var found = List<Problem>()
  for (id, message), sections in spoiled {
    setting = settings.setting(id)
    is_local = sections.has(setting.section)
    heirs = if is_local { "" } else { " in {settings.labels(sections.keys())}" }
    found.push(Problem {
      file: :settings,
      line: setting.line,
      message: "{setting.name}{heirs}: {message}",
    })
  }

  found
}

// A misspelled override leaves the default in force, and shows only as a setting that's unused.
pub fn unused(settings: Plant, used: Set<SettingId>) -> List<Problem> {
  settings.setting_ids().filter(id => not used.has(id)).map(id => Problem {
    file: :settings,
    line: settings.setting(id).line,
    message: "no controller uses {settings.full_name(id)}",
  })
}
