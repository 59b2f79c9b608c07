// Gives the exported number, or else the message, for a field of a controller for [w].
fn outcome(settings: Str, field: Str) -> Text {
  (parsed, unreadable) = plant.parse("[w]\n{settings}")
  (blocks, wrong) = template.parse("[plc]\nX = {field}")
  expect unreadable.is_empty() and wrong.is_empty()
  var values = Resolver(parsed)
  section = parsed.find_section("w") else panic("it's the first line")
  converted = convert(edit values, section, blocks[0].fields.values()[0]) catch failure {
    return match failure {
      Mistake(mistake) => mistake.message
      resolver.Fault(fault) => fault.message
    }
  }

  converted.exported.text()
}

test "a value is converted exactly, and then rounded" {
  expect outcome("p = 0.29 bar", "p in kPa, round floor") == "29"
  expect outcome("t = 350 degF", "t in 0.1 degC, round nearest") == "1767"
  expect outcome("t = 350 degF", "t in degC, decimals 2, round floor") == "176.66"
  expect outcome("t = 350 degF", "t in degC, decimals 1")
    == "176.66666... doesn't fit in 1 decimal, and no rounding is declared"
}

test "a field takes only its own kind of value" {
  expect outcome("q = 3 kg/s", "q in L/s") == "q is a mass flow, but the field takes a volume flow"
  expect outcome("q = 3 m", "q") == "q is a length, but the field takes a plain number"
  expect outcome("t = 5 degC", "t in delta_degC")
    == "t is a temperature, but the field takes a temperature difference"
      + "; degC is a temperature, and delta_degC a difference"
  expect outcome("t = 5 delta_K", "t in K").starts_with("t is a temperature difference, but")
  expect outcome("p = 5 bar", "p in barg").ends_with("and bar a difference")
  expect outcome("a = 1", "b") == "there's no setting named `b`"
}

test "gauge and absolute fields need an air pressure only to cross over" {
  expect outcome("p = 5 barg", "p in kPag") == "500"
  expect outcome("p = 5 bara", "p in kPaa") == "500"
  expect outcome("p = 5 barg", "p in kPaa").ends_with("has no air_pressure")
  expect outcome("p = 5 bara", "p in kPag").ends_with("has no air_pressure")
  expect outcome("p = 5 barg", "p in kPag, max 9 bara").ends_with("has no air_pressure")
  expect outcome("p = 5 barg\nair_pressure = 970 mbara", "p in kPaa") == "597"
  expect outcome("p = 5 bara\nair_pressure = 970 mbara", "p in kPag") == "403"
}

test "a limit is a bare number, a number with a unit, or a setting" {
  expect outcome("t = 30 degC", "t in 0.1 degC, min 300, max 86 degF") == "300"
  expect outcome("t = 30 degC", "t in 0.1 degC, max 30") == "300 is above the maximum of 30"
  expect outcome("t = 30 degC", "t in 0.1 degC, min 87 degF")
    == "300 is below the minimum of 305.5555... (87 degF)"
  expect outcome("p = 9.96 barg\nrated = 9.98 barg", "p in barg, round nearest, max rated")
    == "9.96 rounds to 10, which is above the maximum of 9.98 (rated)"
  expect outcome("t = 30 degC", "t in degC, max 50 delta_degC")
    .starts_with("the limit 50 delta_degC is a temperature difference, but")
}
