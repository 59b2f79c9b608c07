// The values that the controllers get for each setting, after rounding.
import ./choices { Choices, Combination }
import ./plan { Controller, Row }
import ./plant { Place }
import ./quantity { Quantity }

// For each place, its different values, each with the fields that export it.
pub type Exports { by_place: Map<Place, Map<Quantity, List<Text>>> = Map() }
  claim every _, values in @by_place { values.size > 0 }

spec fn Exports.sends(self, place: Place, value: Quantity) -> Bool {
  @by_place.get(place) is some(values) and values.has(value)
}

// Whether these are the values that the controllers' numbers stand for, and no others.
pub spec fn Exports.is_from(self, controllers: [Controller]) -> Bool {
  opaque

  (every controller in controllers {
    every row in controller.rows { @includes(row) }
  })
    and every place: Place {
      every value: Quantity {
        if @sends(place, value) { is_sent(controllers, place, value) }
      }
    }
}

spec fn Exports.includes(self, row: Row) -> Bool {
  any value: Quantity {
    @sends(row.converted.place, value) and row.converted.stands_for(value)
  }
}

spec fn is_sent(controllers: [Controller], place: Place, value: Quantity) -> Bool {
  any controller in controllers {
    any row in controller.rows {
      row.converted.place == place and row.converted.stands_for(value)
    }
  }
}

// Whether it has one of the place's exported values, or none if the place isn't exported.
pub spec fn Exports.allows(self, chosen: Combination, place: Place) -> Bool {
  if chosen.get(place) is some(value) { @sends(place, value) } else { not @has(place) }
}

pub fn Exports.new(controllers: [Controller]) -> Exports {
  claim result.is_from(controllers)

  var found = Exports {}
  for done, controller in controllers {
    invariant every at in 0..done {
      every row in controllers[at].rows { found.includes(row) }
    }

    invariant every place: Place {
      every value: Quantity {
        if found.sends(place, value) { is_sent(controllers, place, value) }
      }
    }

    for added, row in controller.rows {
      invariant every at in 0..done {
        every earlier in controllers[at].rows { found.includes(earlier) }
      }

      invariant every at in 0..added { found.includes(controller.rows[at]) }

      field = "{row.field.name} in {controller.file_name}"
      found.add(row.converted.place, row.converted.rounded_value(), field)
    }
  }

  found
}

fn Exports.add(edit self, place: Place, value: Quantity, take field: Text) {
  claim @sends(place, value)
  claim every other: Place {
    every sent: Quantity {
      @sends(other, sent) == ((old self).sends(other, sent) or (other == place and sent == value))
    }
  }

  @by_place.get_or_insert(place, Map()).get_or_insert(value, []).push(field)
}

pub fn Exports.has(self, place: Place) -> Bool { @by_place.has(place) }

pub fn Exports.choices_for(self, places: [Place]) -> Choices {
  claim every place: Place {
    if result.has(place) { places.has(place) and @has(place) }
  }

  claim every place in places {
    every value: Quantity {
      if @sends(place, value) { result.offers(place, value) }
    }
  }

  var found = Choices()
  for place in places {
    values = @by_place.get(place) else continue
    for value, _ in values { found.add(place, value) }
  }

  found
}

pub fn Exports.name_fields(self, chosen: Combination) -> Text {
  chosen.map((place, value) => @by_place[place][value].join(", ")).join(", ")
}
