// What a setting is worked out from: the settings that its formula names, and the air pressure that
// its gauge numbers count from.
import ./plant { Place, Plant }

// Lists the settings that a formula's names stand for. The setting must have a value.
pub fn named(settings: Plant, place: Place) -> List<Place> {
  claim every input: Place {
    if settings.reads(place, input) { result.has(input) }
  }

  var inputs = List<Place>()
  references = settings.setting(place.setting).formula.references
  for done, reference in references {
    invariant every at in 0..done {
      every input: Place {
        if settings.stands_for(place, references[at], input) { inputs.has(input) }
      }
    }

    found = settings.locate_inputs(place, reference) catch _ {
      panic("a setting with a value has its inputs")
    }

    prove every input: Place {
      if settings.stands_for(place, reference, input) { found.has(input) }
    }

    inputs.append(found)
  }

  inputs
}

// Finds the air pressure that a setting's gauge numbers count from, if it has any.
pub fn air(settings: Plant, place: Place) -> Place? {
  setting = settings.setting(place.setting)
  needs_air = setting.formula.needs_air() and setting.name != plant.air_name
  if needs_air { settings.locate(place.section, plant.air_name) } else { none }
}

// The setting must have a value.
pub fn named_and_air(settings: Plant, place: Place) -> List<Place> {
  var inputs = named(settings, place)
  if air(settings, place) is some(found) { inputs.push(found) }
  inputs
}

// Lists the starts, and then all that they're worked out from, nearest first. `follow` says which
// of a setting's inputs count, and is asked once for each setting.
pub fn walk<E>(starts: [Place], follow: fn(Place) -> List<Place> fails E) -> List<Place> {
  reach(starts, follow, lists_users: false).keys()
}

// The settings that a walk reached, each with its users, which are those that it's an input of.
pub type Reached = Map<Place, List<Place>>

// The walk itself. Listing the users is a choice, since if every well names a total over all the
// wells, those lists grow with the square of the plant.
pub fn reach<E>(
  starts: [Place],
  follow: fn(Place) -> List<Place> fails E,
  lists_users: Bool,
) -> Reached {
  claim if succeeds {
    every place in starts { result.has(place) }
  }

  claim if succeeds and lists_users {
    every place, _ in result {
      if follow(place) returns inputs { lists_as_user(result, place, inputs) }
    }
  }

  var reached = Reached(), next = 0
  for place in starts { reached[place] = [] }
  while next < reached.size {
    invariant every place in starts { reached.has(place) }
    invariant every at in 0..next {
      done = reached.key_at(at)
      if lists_users and follow(done) returns inputs { lists_as_user(reached, done, inputs) }
    }

    user = reached.key_at(next)
    found = follow(user)
    if lists_users {
      add_user(edit reached, user, found)
    } else {
      for input in found {
        if not reached.has(input) { reached[input] = [] }
      }
    }

    next += 1
  }

  reached
}

pub spec fn lists_as_user(reached: Reached, user: Place, inputs: [Place]) -> Bool {
  every input in inputs { reached.get(input) is some(users) and users.has(user) }
}

fn add_user(edit reached: Reached, user: Place, inputs: [Place]) {
  claim lists_as_user(reached, user, inputs)

  // What was listed stays so, in the same order.
  claim reached.size >= (old reached).size
  claim every at in 0..(old reached).size { reached.key_at(at) == (old reached).key_at(at) }
  claim every input, earlier in old reached {
    reached.get(input) is some(users) and every other in earlier { users.has(other) }
  }

  for input in inputs { reached.get_or_insert(input, []).push(user) }
}
