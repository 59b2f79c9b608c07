// The values that a comparison's settings can have after rounding, and every combination of them.
import ./plant { Place }
import ./quantity { Quantity }

pub const max_combinations = 1000

// For each place, its different values. A place that isn't listed keeps its exact value.
pub type Choices { by_place: Map<Place, Set<Quantity>> = Map() }
  claim every _, values in @by_place { values.size > 0 }

// One value for each of several places.
pub type Combination = Map<Place, Quantity>

pub spec fn Choices.has(self, place: Place) -> Bool { @by_place.has(place) }

pub spec fn Choices.offers(self, place: Place, value: Quantity) -> Bool {
  @by_place.get(place) is some(values) and values.has(value)
}

// Whether it has one of the place's values, or none if the place isn't listed.
pub spec fn Choices.allows(self, chosen: Combination, place: Place) -> Bool {
  if chosen.get(place) is some(value) { @offers(place, value) } else { not @has(place) }
}

pub fn Choices.new() -> Choices { Choices {} }

pub fn Choices.add(edit self, place: Place, values: [Quantity]) {
  claim every other: Place {
    @has(other) == ((old self).has(other) or (other == place and not values.is_empty()))
  }

  claim every value in values { @offers(place, value) }
  claim every other: Place {
    every offered: Quantity {
      if (old self).offers(other, offered) { @offers(other, offered) }
    }
  }

  if not values.is_empty() { @by_place.get_or_insert(place, Set()).extend(values) }
}

pub fn Choices.places(self) -> List<Place> {
  claim every place: Place { result.has(place) == @has(place) }

  @by_place.keys()
}

spec fn Choices.count_values(self, place: Place) -> Int {
  claim result > 0

  @by_place.get(place)?.size else 1
}

pub spec fn Choices.product(self, places: [Place]) -> Int {
  claim result > 0

  place = places.first() else return 1
  @count_values(place) * @product(places[1..])
}

// Whether the combination with this number has the wanted value for each of the places.
pub spec fn Choices.is_numbered(self, places: [Place], wanted: Combination, number: Int) -> Bool {
  place = places.first() else return true
  values = @by_place.get(place) else return false
  number >= 0
    and wanted.get(place) == values.key_at(number % values.size)
    and @is_numbered(places[1..], wanted, number / values.size)
}

// Every combination has a number, so counting through them misses none.
pub spec fn Choices.number_of(self, places: [Place], wanted: Combination) -> Int {
  claim 0 <= result < @product(places)
  claim if every place in places { @has(place) and @allows(wanted, place) } {
    @is_numbered(places, wanted, result)
  }

  first = places.first() else return 0
  (some(values), some(value)) = (@by_place.get(first), wanted.get(first)) else return 0
  (values.position(value) else 0) + values.size * @number_of(places[1..], wanted)
}

// Returns none if there are too many.
pub fn Choices.count_combinations(self, places: [Place]) -> Int? {
  claim if result is some(total) { total == @product(places) } else { @product(places) > 1000 }

  var count = 1
  for at, place in places {
    invariant count > 0 and count * @product(places[at..]) == @product(places)

    count *= @by_place[place].size
    if count > max_combinations { return none }
  }

  count
}

// The combinations are numbered from 0, like the readings of a counter with a wheel for each place.
pub fn Choices.combination(self, places: [Place], number: Int) -> Combination {
  claim every place, _ in result { places.has(place) }
  claim every wanted: Combination {
    if @is_numbered(places, wanted, number) {
      every place in places { result.get(place) == wanted.get(place) }
    }
  }

  var chosen = Combination(), rest = number
  for at, place in places {
    invariant every wanted: Combination {
      if @is_numbered(places, wanted, number) {
        @is_numbered(places[at..], wanted, rest)
          and every done in places[..at] { chosen.get(done) == wanted.get(done) }
      }
    }

    values = @by_place[place]
    chosen[place] = values.key_at(rest % values.size)
    rest /= values.size
  }

  chosen
}
