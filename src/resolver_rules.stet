// What it means for the resolver's values to be right.
part of resolver

spec fn solved_at(states: Map<Place, State>, place: Place?) -> Quantity? {
  if states.get(try place) is some(:solved(value)) { value } else { none }
}

pub spec fn Resolver.solved(self, place: Place) -> Quantity? { solved_at(@states, place) }

pub spec fn Resolver.has_solved(self, place: Place) -> Bool {
  solved_at(@states, place) is not none
}

// The value that a name has in a section, if that has been worked out.
pub spec fn Resolver.named(self, section: SectionId, reference: Str) -> Quantity? {
  solved_at(@states, @plant.place_of(section, reference))
}

// Whether this is the air pressure that the section sets or inherits, or none if it has none.
pub spec fn Resolver.has_air(self, section: SectionId, air: AirPressure?) -> Bool {
  known = air else return @plant.place_of(section, air_name) is none
  @named(section, air_name) is some(value) and value.value == known.pascals
}

// Whether every value that had been worked out earlier is still the same.
pub spec fn Resolver.extends(self, earlier: Resolver) -> Bool {
  identical(@plant, earlier.plant) and keeps_solved(earlier.states, @states)
}

pub proof fn extends_in_turn(first: Resolver, second: Resolver, third: Resolver) {
  about second.extends(first), third.extends(second)
  claim if second.extends(first) and third.extends(second) { third.extends(first) }
}

spec fn keeps_solved(earlier: Map<Place, State>, later: Map<Place, State>) -> Bool {
  every place, state in earlier {
    if state is :solved(_) { later.get(place) == state }
  }
}

// Whether this lists what its formula needs. Each name, and the air pressure, is looked up from the
// section that has the setting, and not from the one where it's written.
spec fn Pending.lists_needs(self, plant: Plant) -> Bool {
  setting = plant.setting_at(@place.setting) else return false
  references = setting.formula.references
  needs_air = setting.formula.has_gauge_number() and setting.name != air_name
  @air == (if needs_air { plant.place_of(@place.section, air_name) } else { none })
    and @inputs.size == references.size
    and every at in 0..references.size { plant.are_inputs(@inputs[at], @place, references[at]) }
}

// Whether these are the values of the first of the places, in order.
spec fn are_values_of(values: [Quantity], places: [Place], states: Map<Place, State>) -> Bool {
  every at, value in values { solved_at(states, places.get(at)) == value }
}

spec fn Pending.has_values_from(self, states: Map<Place, State>) -> Bool {
  @values.size <= @inputs.size
    and (every at, values in @values {
      values.size == @inputs[at].size and are_values_of(values, @inputs[at], states)
    })
    and (@values.size == @inputs.size or are_values_of(@gathered, @inputs[@values.size], states))
    and (@air_value is none or @air_value == solved_at(states, @air))
}

spec fn Pending.is_complete(self) -> Bool {
  @values.size == @inputs.size and (@air_value is none) == (@air is none)
}

// Whether it has all that it needs, and its formula then means this value.
spec fn Pending.comes_to(self, plant: Plant, value: Quantity) -> Bool {
  opaque

  setting = plant.setting_at(@place.setting) else return false
  air = if @air_value is some(known) { AirPressure { pascals: known.value } } else { none }
  @is_complete()
    and setting.formula.meaning(@values, air) is some(meant)
    and meant.describes(value)
    and (value.kind is not :reading(:temperature | :absolute) or value.value.top() >= 0)
    and (setting.name != air_name or (value.kind is :reading(:absolute) and value.value.top() > 0))
}

spec fn is_worked_out(
  plant: Plant,
  states: Map<Place, State>,
  place: Place,
  value: Quantity,
) -> Bool {
  any work: Pending {
    work.place == place
      and work.lists_needs(plant)
      and work.has_values_from(states)
      and work.comes_to(plant, value)
  }
}

// Whether each formula in the chain is marked as waiting, and has the right values so far.
spec fn Resolver.is_waiting_for(self, chain: [Pending]) -> Bool {
  every at, pending in chain {
    @states.get(pending.place) is some(:waiting(position))
      and position == at
      and pending.lists_needs(@plant)
      and pending.has_values_from(@states)
  }
}
