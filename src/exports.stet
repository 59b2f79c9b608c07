// The values that the controllers get for each setting, after rounding.
import ./plan { Controller }
import ./plant { Place }
import ./quantity { Quantity }

pub const max_combinations = 1000

// For each place, its different values, each with the fields that export it.
pub type Exports { by_place: Map<Place, Map<Quantity, List<Text>>> = Map() }

// One value for each of several places.
pub type Combination = Map<Place, Quantity>

pub fn Exports.new(controllers: [Controller]) -> Exports {
  var found = Exports {}
  for controller in controllers {
    for row in controller.rows {
      field = "{row.field.name} in {controller.file_name}"
      found.add(row.converted.place, row.converted.rounded_value(), field)
    }
  }

  found
}

fn Exports.add(edit self, place: Place, value: Quantity, take field: Text) {
  @by_place.get_or_insert(place, Map()).get_or_insert(value, []).push(field)
}

pub fn Exports.has(self, place: Place) -> Bool { @by_place.has(place) }

// Lists the places that are exported, each only once.
pub fn Exports.among(self, places: [Place]) -> List<Place> {
  Set.of(places.filter(place => @has(place))).keys()
}

// Returns none if there are too many.
pub fn Exports.count_combinations(self, places: [Place]) -> Int? {
  var count = 1
  for place in places {
    count *= @by_place[place].size
    if count > max_combinations { return none }
  }

  count
}

// The combinations are numbered from 0, like the readings of a counter with a wheel for each place.
pub fn Exports.combination(self, places: [Place], number: Int) -> Combination {
  var chosen = Combination(), rest = number
  for place in places {
    values = @by_place[place]
    chosen[place] = values.key_at(rest % values.size)
    rest /= values.size
  }

  chosen
}

pub fn Exports.name_fields(self, chosen: Combination) -> Text {
  chosen.map((place, value) => @by_place[place][value].join(", ")).join(", ")
}
