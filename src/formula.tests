// Works out a formula that has no references, and gives its value in SI units and its kind.
fn outcome(text: Str, air: AirPressure? = none) -> Text {
  var input = scan.new(text)
  formula = read_formula(edit input) catch mistake { return mistake.message }
  expect input.is_at_end()
  value = formula.evaluate([], air) catch refusal { return refusal.message() }
  "{value.value.text()}, {value.kind.description()}"
}

test "operators have their usual precedence" {
  expect outcome("1 + 2 * 3") == "7, a plain number"
  expect outcome("(1 + 2) * +3") == "9, a plain number"
  expect outcome("10 - 4 - 3") == "3, a plain number"
  expect outcome("24 / 4 / 2") == "3, a plain number"
  expect outcome("-2^2") == "-4, a plain number"
  expect outcome("3 * 2 ^ -1 - -1") == "2.5, a plain number"
  expect outcome("min(3, 1, 2) + max(10, 30, 20)") == "31, a plain number"
}

test "a unit binds to its number" {
  expect outcome("3 m^2") == "3, an area"
  expect outcome("(3 m)^2") == "9, an area"
  expect outcome("3 m ^2").starts_with("this power is unclear")
  expect outcome("36 t/h / 2") == "5, a mass flow"
  expect outcome("36 t/h/2") == "5, a mass flow"
  expect outcome("120 kg / 2 min") == "1, a mass flow"
  expect outcome("900 kg/m3 * 9.8 m/s^2 * 10 m") == "88200, a pressure difference"
}

test "temperatures follow their own arithmetic" {
  expect outcome("-5 degC") == "268.15, a temperature"
  expect outcome("180 degC - 212 degF") == "80, a temperature difference"
  expect outcome("180 degC - 9 delta_degF") == "448.15, a temperature"
  expect outcome("20 degC + 2 degC/min * 1 h") == "413.15, a temperature"
  expect outcome("180 degC + 5 degC") == "can't add a temperature to a temperature"
  expect outcome("-(5 degC)").starts_with("can't multiply, divide or negate a temperature")
  expect outcome("max(1 K, 1 delta_K)").starts_with("can't compare a temperature with a temp")
}

test "gauge and absolute pressures meet only where there's an air pressure" {
  air = AirPressure { pascals: fraction.of(90_000) }
  expect outcome("5 barg + 1 bar") == "600000, a gauge pressure"
  expect outcome("5 barg - 1 bara", air) == "490000, a pressure difference"
  expect outcome("5 barg - 1 bara").ends_with("has no air_pressure")
  expect outcome("0 barg + 1.1 * (10 barg - 0 barg)", air) == "1190000, an absolute pressure"
}

test "references are listed in order, and take their values from the caller" {
  var input = scan.new("flow - wells.w1.flow")
  formula = read_formula(edit input)
  expect formula.references == ["flow", "wells.w1.flow"]
  inputs = [quantity.plain(fraction.of(5)), quantity.plain(fraction.of(3))]
  expect formula.evaluate(inputs, none) == quantity.plain(fraction.of(2))
}

test "broken formulas are refused" {
  expect outcome("1 +") == "expected a number, a setting or `(`, but found the end of the line"
  expect outcome("(1") == "expected `)`, but found the end of the line"
  expect outcome("min(1)") == "expected `,`, but found `)`"
  expect outcome("sqrt(4)") == "there's no function named `sqrt`, only min and max"
  expect outcome("1 / (2 - 2)") == "division by zero"
  expect outcome("(".repeat(500)) == "the formula is nested too deeply"
}

test "a long sum isn't deep" {
  expect outcome("0" + " + 1".repeat(50_000)) == "50000, a plain number"
}
