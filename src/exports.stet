// The values that the controllers get for each setting, after rounding.
import ./plan { Controller, Row }
import ./plant { Place }
import ./quantity { Quantity }

pub const max_combinations = 1000

// For each place, its different values, each with the fields that export it.
pub type Exports { by_place: Map<Place, Map<Quantity, List<Text>>> = Map() }
  claim every _, values in @by_place { values.size > 0 }

// One value for each of several places.
pub type Combination = Map<Place, Quantity>

spec fn Exports.sends(self, place: Place, value: Quantity) -> Bool {
  @by_place.get(place) is some(values) and values.has(value)
}

// Whether these are the values that the controllers' numbers stand for, and no others.
pub spec fn Exports.is_from(self, controllers: [Controller]) -> Bool {
  opaque

  (every controller in controllers {
    every row in controller.rows { @includes(row) }
  })
    and every place: Place {
      every value: Quantity {
        if @sends(place, value) { is_sent(controllers, place, value) }
      }
    }
}

spec fn Exports.includes(self, row: Row) -> Bool {
  any value: Quantity {
    @sends(row.converted.place, value) and row.converted.stands_for(value)
  }
}

spec fn is_sent(controllers: [Controller], place: Place, value: Quantity) -> Bool {
  any controller in controllers {
    any row in controller.rows {
      row.converted.place == place and row.converted.stands_for(value)
    }
  }
}

// Whether it has one of the place's exported values, or none if the place isn't exported.
pub spec fn Exports.allows(self, chosen: Combination, place: Place) -> Bool {
  if chosen.get(place) is some(value) { @sends(place, value) } else { not @has(place) }
}

pub fn Exports.new(controllers: [Controller]) -> Exports {
  claim result.is_from(controllers)

  var found = Exports {}
  for done, controller in controllers {
    invariant every at in 0..done {
      every row in controllers[at].rows { found.includes(row) }
    }

    invariant every place: Place {
      every value: Quantity {
        if found.sends(place, value) { is_sent(controllers, place, value) }
      }
    }

    for added, row in controller.rows {
      invariant every at in 0..done {
        every earlier in controllers[at].rows { found.includes(earlier) }
      }

      invariant every at in 0..added { found.includes(controller.rows[at]) }

      field = "{row.field.name} in {controller.file_name}"
      found.add(row.converted.place, row.converted.rounded_value(), field)
    }
  }

  found
}

fn Exports.add(edit self, place: Place, value: Quantity, take field: Text) {
  claim @sends(place, value)
  claim every other: Place {
    every sent: Quantity {
      @sends(other, sent) == ((old self).sends(other, sent) or (other == place and sent == value))
    }
  }

  @by_place.get_or_insert(place, Map()).get_or_insert(value, []).push(field)
}

pub fn Exports.has(self, place: Place) -> Bool { @by_place.has(place) }

// Lists the places that are exported, each only once.
pub fn Exports.among(self, places: [Place]) -> List<Place> {
  claim every place: Place { result.has(place) == (places.has(place) and @has(place)) }

  Set.of(places.filter(place => @has(place))).keys()
}

spec fn Exports.count_values(self, place: Place) -> Int {
  claim result > 0

  @by_place.get(place)?.size else 1
}

pub spec fn Exports.product(self, places: [Place]) -> Int {
  claim result > 0

  place = places.first() else return 1
  @count_values(place) * @product(places[1..])
}

// Whether the combination with this number has the wanted value for each of the places.
pub spec fn Exports.is_numbered(self, places: [Place], wanted: Combination, number: Int) -> Bool {
  place = places.first() else return true
  values = @by_place.get(place) else return false
  number >= 0
    and wanted.get(place) == values.key_at(number % values.size)
    and @is_numbered(places[1..], wanted, number / values.size)
}

// Every combination has a number, so counting through them misses none.
pub spec fn Exports.number_of(self, places: [Place], wanted: Combination) -> Int {
  claim 0 <= result < @product(places)
  claim if every place in places { @has(place) and @allows(wanted, place) } {
    @is_numbered(places, wanted, result)
  }

  first = places.first() else return 0
  (some(values), some(value)) = (@by_place.get(first), wanted.get(first)) else return 0
  (values.position(value) else 0) + values.size * @number_of(places[1..], wanted)
}

// Returns none if there are too many.
pub fn Exports.count_combinations(self, places: [Place]) -> Int? {
  claim if result is some(total) { total == @product(places) } else { @product(places) > 1000 }

  var count = 1
  for at, place in places {
    invariant count > 0 and count * @product(places[at..]) == @product(places)

    count *= @by_place[place].size
    if count > max_combinations { return none }
  }

  count
}

// The combinations are numbered from 0, like the readings of a counter with a wheel for each place.
pub fn Exports.combination(self, places: [Place], number: Int) -> Combination {
  claim every place, _ in result { places.has(place) }
  claim every wanted: Combination {
    if @is_numbered(places, wanted, number) {
      every place in places { result.get(place) == wanted.get(place) }
    }
  }

  var chosen = Combination(), rest = number
  for at, place in places {
    invariant every wanted: Combination {
      if @is_numbered(places, wanted, number) {
        @is_numbered(places[at..], wanted, rest)
          and every done in places[..at] { chosen.get(done) == wanted.get(done) }
      }
    }

    values = @by_place[place]
    chosen[place] = values.key_at(rest % values.size)
    rest /= values.size
  }

  chosen
}

pub fn Exports.name_fields(self, chosen: Combination) -> Text {
  chosen.map((place, value) => @by_place[place][value].join(", ")).join(", ")
}
