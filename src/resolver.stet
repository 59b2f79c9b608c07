// Works out the value of a setting in a section, after all that it refers to.
part resolver_rules

import ./dependencies
import ./formula { Values }
import ./plant { Place, Plant, SectionId, SettingId, air_name }
import ./quantity { Quantity }
import ./unit { AirPressure }

// Why a setting has no value. `place` is where the trouble began, which may be another setting.
pub data Fault {
  place: Place,
  message: Text,
  is_incomplete: Bool = false,  // Something is missing, which a subsection could still supply.
}

// A place that's waiting knows its position in the chain of places that wait for one another.
type State = waiting(Size) | solved(Quantity) | failed(Fault)

pub type Resolver {
  pub readonly plant: read Plant,
  states: Map<Place, State> = Map(),
  bare: Set<Place> = Set(),  // The solved places whose values come from bare numbers alone.
}
  // Each value is what its formula means, given the values and the air pressure of its own section.
  claim every place, state in @states {
    if state is :solved(value) { is_worked_out(@plant, @states, place, value) }
  }
  claim every method { @extends(old self) }

pub fn Resolver.new(plant: Plant) -> Resolver { Resolver { plant } }

// A formula that's waiting for the values of its inputs.
type Pending {
  place: Place,
  air: Place?,
  inputs: List<List<Place>>,  // The settings that each reference stands for.
  values: List<Values> = [],
  gathered: Values = [],  // The values so far for the next reference.
  air_value: Quantity? = none,
}

// This keeps its own stack, because a chain of references can be as long as the file.
pub fn Resolver.value(edit self, place: Place) -> Quantity {
  claim if succeeds { solved_at(@states, place) == result }

  var chain = List<Pending>()
  if not @states.has(place) { @begin(place, edit chain) }
  while not chain.is_empty() {
    // Only a waiting place is ever settled, so no value changes after a formula has used it.
    invariant @is_waiting_for(chain) and @extends(old self)

    @advance(edit chain)
  }

  state = @states.get(place) else panic("the place has been begun")
  match state {
    :solved(value) => value
    :failed(fault) => fail fault
    :waiting(_) => panic("every place in the chain has been settled")
  }
}

// Whether the setting's value comes from bare numbers alone. It must have been worked out.
pub fn Resolver.is_bare(self, place: Place) -> Bool { @bare.has(place) }

// The settings that it has been asked for, in any section, and all that those led it to.
pub fn Resolver.visited_settings(self) -> Set<SettingId> {
  Set.of(@states.map((place, _) => place.setting))
}

// Returns none if the section neither sets nor inherits an air pressure.
pub fn Resolver.air(edit self, section: SectionId) -> AirPressure? {
  claim if succeeds { @has_air(section, result) }

  AirPressure { pascals: @value(try @plant.locate(section, air_name)).value }
}

fn Resolver.begin(edit self, place: Place, edit chain: List<Pending>) {
  proved require @is_waiting_for(chain) and not @states.has(place)
  claim @is_waiting_for(chain)

  pending = find_inputs(@plant, place) catch fault {
    @states[place] = :failed(fault)
    return
  }

  @states[place] = :waiting(chain.size)
  chain.push(pending)
}

fn find_inputs(plant: Plant, place: Place) -> Pending {
  claim if succeeds {
    result.place == place and result.lists_needs(plant) and result.values.is_empty()
  }

  setting = plant.setting(place.setting)
  var inputs = List<List<Place>>()
  for reference in setting.formula.references {
    inputs.push(plant.locate_inputs(place, reference) catch mistake {
      fail Fault {
        place,
        message: mistake.message,
        is_incomplete: reference.plain_name() is not none,
      }
    })
  }

  Pending { place, air: dependencies.air(plant, place), inputs }
}

// The air pressure, if there is one, is needed after the formula's own inputs.
fn Pending.next_need(self) -> Place? {
  if @inputs.get(@values.size) is some(places) { return places[@gathered.size] }
  if @air_value is none { @air } else { none }
}

// Takes the value of its next need.
fn Pending.receive(edit self, take value: Quantity) {
  if @inputs.get(@values.size)?.size is some(count) {
    @gathered.push(value)
    if @gathered.size == count { @values.push(replace(edit @gathered, [])) }
  } else {
    @air_value = value
  }
}

// Takes one step for the last formula in the chain, and removes it once it's settled.
fn Resolver.advance(edit self, edit chain: List<Pending>) {
  proved require @is_waiting_for(chain)
  claim @is_waiting_for(chain)

  last = chain.size - 1
  place = chain[last].place
  state: State = if chain[last].next_need() is some(need) {
    match @states.get(need) {
      none => return @begin(need, edit chain)
      some(:solved(value)) => return chain[last].receive(value)
      some(:failed(fault)) => :failed(fault)
      some(:waiting(start)) => :failed(circle_fault(@plant, place, chain[start..]))
    }
  } else {
    State.solved(evaluate(@plant, chain[last])) catch fault { :failed(fault) }
  }

  if state is :solved(_) and not @has_unit_behind(chain[last]) { @bare.add(place) }
  @states[place] = state
  chain.truncate(last)
}

fn Resolver.has_unit_behind(self, pending: Pending) -> Bool {
  @plant.setting(pending.place.setting).formula.has_unit
    or pending.inputs.any(places => places.any(input => not @is_bare(input)))
}

fn circle_fault(plant: Plant, place: Place, circle: [Pending]) -> Fault {
  var names = circle.first_items(8).map(pending => plant.full_name(pending.place.setting))
  if names.size < circle.size { names.push("...") }
  names.push(plant.full_name(circle[0].place.setting))
  Fault { place, message: "the formulas refer to themselves: {names.join(" -> ")}" }
}

fn evaluate(plant: Plant, pending: Pending) -> Quantity {
  proved require pending.is_complete()
  claim if succeeds { pending.comes_to(plant, result) }

  place = pending.place
  setting = plant.setting(place.setting)
  air = pending.air_value.map(known => AirPressure { pascals: known.value })
  value = setting.formula.evaluate(pending.values, air) catch refusal {
    fail Fault { place, message: refusal.message(), is_incomplete: refusal.is_for_lack_of_air() }
  }

  if value.impossibility() is some(why) { fail Fault { place, message: "the value is {why}" } }
  if setting.name == air_name {
    if value.kind is not :reading(:absolute) or not value.value.is_positive() {
      fail Fault { place, message: "it has to be an absolute pressure above 0, as in 0.97 bara" }
    }
  }

  value
}
