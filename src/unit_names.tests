import ./unit { AirPressure }

fn unit_of(text: Str) -> Unit {
  var input = scan.new(text)
  read = read_unit(edit input)
  expect input.is_at_end()
  read
}

fn convert(number: Int, from: Str, to: Str, air: AirPressure? = none) -> Text? {
  measured = unit_of(from).in_air(air).quantity(fraction.of(number))
  unit_of(to).in_air(air).number_for(measured)?.text()
}

fn refusal(text: Str) -> Text {
  _ = unit_of(text) catch mistake { return mistake.message }
  "accepted"
}

test "temperatures convert with their zeros, and differences without" {
  expect convert(100, "degC", "degF") == "212"
  expect convert(-40, "°F", "°C") == "-40"
  expect convert(0, "K", "degC") == "-273.15"
  expect convert(0, "K", "degF") == "-459.67"
  expect convert(10, "delta_degC", "delta_degF") == "18"
  expect convert(10, "delta_K", "delta_°C") == "10"
  expect convert(10, "degC", "delta_degC") is none
  expect convert(10, "delta_K", "K") is none
}

test "gauge and absolute pressures convert only by a given air pressure" {
  air = AirPressure { pascals: fraction.of(97_000) }
  expect convert(10, "barg", "kPag") == "1000"
  expect convert(10, "barg", "bara") is none
  expect convert(10, "bara", "barg") is none
  expect convert(10, "barg", "bara", air) == "10.97"
  expect convert(10, "bara", "barg", air) == "9.03"
  expect convert(10, "barg", "kPag", air) == "1000"
  expect convert(10, "bar", "barg", air) is none
  expect convert(10, "bar", "bara", air) is none
}

test "every unit has its published size" {
  sizes: List<(Str, Str, Str)> = [
    ("%", "ppm", "10000"),
    ("ppm", "mg/kg", "1"),
    ("km", "m", "1000"),
    ("m", "cm", "100"),
    ("in", "mm", "25.4"),
    ("ft", "in", "12"),
    ("cm", "mm", "10"),
    ("m2", "m^2", "1"),
    ("m3", "L", "1000"),
    ("L", "cm^3", "1000"),
    ("gal", "in^3", "231"),
    ("gpm", "gal/h", "60"),
    ("t", "kg", "1000"),
    ("kg", "g", "1000"),
    ("lb", "g", "453.59237"),
    ("day", "h", "24"),
    ("h", "min", "60"),
    ("min", "s", "60"),
    ("s", "ms", "1000"),
    ("Hz", "rpm", "60"),
    ("Hz", "s^-1", "1"),
    ("kN", "kg*m/s^2", "1000"),
    ("kgf", "N", "9.80665"),
    ("MJ", "kN*m", "1000"),
    ("kWh", "kJ", "3600"),
    ("MWh", "MW*h", "1"),
    ("kW", "J/s", "1000"),
    ("Btu/lb", "kJ/kg", "2.326"),
    ("kV", "W/A", "1000"),
    ("V*A", "W", "1"),
    ("A", "mA", "1000"),
    ("Pa", "N/m^2", "1"),
    ("MPa", "bar", "10"),
    ("bar", "kPa", "100"),
    ("mbar", "Pa", "100"),
    ("psi", "Pa", "6894.757293..."),
    ("psi*kg", "kgf*lb/in^2", "1"),
    ("psia", "kPaa", "6.894757..."),
  ]
  for (from, to, size) in sizes { expect convert(1, from, to) == size }
}

test "every pressure and temperature unit measures what its name says" {
  for name in ["Pa", "kPa", "MPa", "mbar", "bar", "psi"] {
    difference = unit_of(name)
    expect difference.kind == :amount(Dimension { kg: 1, m: -1, s: -2 })
    expect difference.zero == fraction.of(0)
    expect unit_of("{name}a") == Unit { ..difference, kind: :reading(:absolute) }
    expect unit_of("{name}g") == Unit { ..difference, kind: :reading(:gauge) }
    expect refusal("{name}a*m/m").starts_with("only a pressure difference")
    expect refusal("m*{name}g/m").starts_with("only a pressure difference")
  }

  for name in ["K", "degC", "°C", "degF", "°F"] {
    expect unit_of(name).kind == :reading(:temperature)
    expect unit_of("delta_{name}") == Unit {
      kind: :amount(Dimension { kelvin: 1 }),
      size: unit_of(name).size,
      zero: fraction.of(0),
    }

    expect refusal("{name}*s/s").starts_with("write a temperature or a difference")
  }
}

test "a degree inside a unit is a difference" {
  expect convert(5, "degC/min", "degF/h") == "540"
  expect convert(1, "Btu/(lb*degF)", "kJ/kg/K") == "4.1868"
}

test "unclear units are refused" {
  expect refusal("furlong") == "there's no unit named `furlong`"
  expect refusal("barg/min").starts_with("only a pressure difference")
  expect refusal("degC^1").starts_with("write a temperature or a difference")
  expect refusal("m^0.5").starts_with("an exponent has to be")
  expect refusal("m^99*m") == "a unit's exponent is outside -99 to 99"
  expect refusal("m/(s + 1)").starts_with("expected `)`")
  expect refusal("m/" + "(".repeat(200)) == "the unit has too many nested parentheses"
}

test "a value is shown in a usual unit for its kind" {
  (number, name, shown) = each(
    (449, "degF", "231.666... degC"),
    (9, "delta_degF", "5 delta_degC"),
    (1250, "kPag", "12.5 barg"),
    (970, "mbara", "0.97 bara"),
    (-20, "kPa", "-0.2 bar"),
    (72, "t/h", "20 kg/s"),
    (18, "%", "0.18"),
    (2, "km", "2000 m"),
    (3, "g/m", "0.003 kg*m^-1"),
  )
  var input = scan.new(name)
  expect show(read_unit(edit input).quantity(fraction.of(number)), 3) == shown
}
