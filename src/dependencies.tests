const plant_text = "air_pressure = site\nsite = 1 bara\np = 2 barg\nq = p\nlow = min(q, p, q)"

// Names what a walk from `low` reaches.
fn reached_from_low(follow: fn(Plant, Place) -> List<Place>) -> List<Text> {
  (settings, _) = plant.parse(plant_text)
  low = settings.locate(plant.top, "low") else panic("it's the last line")
  reached = walk([low, low], place => follow(settings, place))
  reached.map(place => settings.full_name(place.setting))
}

test "a walk reaches each setting once, nearest first, and the air only if it's told to" {
  expect reached_from_low(named) == ["low", "q", "p"]
  expect reached_from_low(named_and_air) == ["low", "q", "p", "air_pressure", "site"]
}
