// The units that the program knows, and how they're written, as in kPag or kJ/(kg*K).
import scan { Scanner }
import ./fraction { Fraction }
import ./kind { Dimension, Kind }
import ./quantity { Quantity }
import ./syntax { Mistake }
import ./unit { Unit }

// A unit's name, and its exact size in SI units as a numerator and a denominator.
type Definition = (Text, Int, Int)

const amounts: List<(Dimension, List<Definition>)> = [
  (Dimension {}, [("%", 1, 100), ("ppm", 1, 1_000_000)]),
  (Dimension { m: 1 }, [("mm", 1, 1000), ("cm", 1, 100), ("m", 1, 1), ("km", 1000, 1)]),
  (Dimension { m: 1 }, [("in", 254, 10_000), ("ft", 3048, 10_000)]),
  (Dimension { m: 2 }, [("m2", 1, 1)]),
  (Dimension { m: 3 }, [("m3", 1, 1), ("L", 1, 1000), ("gal", 3_785_411_784, 1_000_000_000_000)]),
  (Dimension { m: 3, s: -1 }, [("gpm", 3_785_411_784, 60_000_000_000_000)]),
  (Dimension { kg: 1 }, [("mg", 1, 1_000_000), ("g", 1, 1000), ("kg", 1, 1), ("t", 1000, 1)]),
  (Dimension { kg: 1 }, [("lb", 45_359_237, 100_000_000)]),
  (Dimension { s: 1 }, [("ms", 1, 1000), ("s", 1, 1), ("min", 60, 1), ("h", 3600, 1)]),
  (Dimension { s: 1 }, [("day", 86_400, 1)]),
  (Dimension { s: -1 }, [("Hz", 1, 1), ("rpm", 1, 60)]),
  (Dimension { kg: 1, m: 1, s: -2 }, [("N", 1, 1), ("kN", 1000, 1), ("kgf", 980_665, 100_000)]),
  (Dimension { kg: 1, m: 2, s: -2 }, [("J", 1, 1), ("kJ", 1000, 1), ("MJ", 1_000_000, 1)]),
  (Dimension { kg: 1, m: 2, s: -2 }, [("kWh", 3_600_000, 1), ("MWh", 3_600_000_000, 1)]),
  (Dimension { kg: 1, m: 2, s: -2 }, [("Btu", 105_505_585_262, 100_000_000)]),
  (Dimension { kg: 1, m: 2, s: -3 }, [("W", 1, 1), ("kW", 1000, 1), ("MW", 1_000_000, 1)]),
  (Dimension { ampere: 1 }, [("mA", 1, 1000), ("A", 1, 1)]),
  (Dimension { kg: 1, m: 2, s: -3, ampere: -1 }, [("V", 1, 1), ("kV", 1000, 1)]),
]

// Each is a difference as it stands, absolute with an "a" after it, and gauge with a "g".
const pressures: List<Definition> = [
  ("Pa", 1, 1),
  ("kPa", 1000, 1),
  ("MPa", 1_000_000, 1),
  ("mbar", 100, 1),
  ("bar", 100_000, 1),
  ("psi", 44_482_216_152_605, 6_451_600_000),
]

// Each comes with the hundredths of its degrees from absolute zero to its own zero. It's a
// temperature as it stands, and a difference with "delta_" before it.
const temperatures: List<(Definition, Int)> = [
  (("K", 1, 1), 0),
  (("degC", 1, 1), 27_315),
  (("°C", 1, 1), 27_315),
  (("degF", 5, 9), 45_967),
  (("°F", 5, 9), 45_967),
]

fn ratio(top: Int, bottom: Int) -> Fraction {
  fraction.of(top).divided_by(fraction.of(bottom)) else panic("no unit divides by zero")
}

fn from_zero(measured: Kind, take size: Fraction) -> Unit {
  Unit { kind: measured, size, zero: fraction.of(0) }
}

fn all_units() -> Map<Text, Unit> {
  var units = Map<Text, Unit>()
  for (dimension, definitions) in amounts {
    for (name, top, bottom) in definitions {
      units[name] = from_zero(:amount(dimension), ratio(top, bottom))
    }
  }

  for (name, top, bottom) in pressures {
    units[name] = from_zero(:amount(kind.pressure_dimension), ratio(top, bottom))
    units["{name}a"] = from_zero(:reading(:absolute), ratio(top, bottom))
    units["{name}g"] = from_zero(:reading(:gauge), ratio(top, bottom))
  }

  for ((name, top, bottom), hundredths) in temperatures {
    size = ratio(top, bottom)
    units[name] = Unit {
      kind: :reading(:temperature),
      size,
      zero: ratio(hundredths, 100).times(size),
    }

    units["delta_{name}"] = from_zero(:amount(kind.temperature_dimension), size)
  }

  units
}

const known_units = all_units()

fn starts_name(letter: Char) -> Bool { letter is 'a'..='z' | 'A'..='Z' | '%' | '°' | '_' }

pub fn is_at_unit(edit input: Scanner) -> Bool {
  _ = input.skip_to_token()
  input.peek() is some(letter) and starts_name(letter)
}

fn read_named(edit input: Scanner) -> Unit {
  name = input.eat_chars_while(letter => starts_name(letter) or letter.is_digit())
  if name.is_empty() { fail syntax.expected(input, "a unit") }
  known_units.get(name) else fail Mistake { message: "there's no unit named `{name}`" }
}

// A unit has no spaces, which is how `8 kg/s / pumps` is told from `8 kg/s/pumps`.
fn has_another_factor(input: Scanner) -> Bool {
  input.peek_byte() is some('*' | '/')
    and input.rest[1..].chars.first() is some(letter)
    and (starts_name(letter) or letter == '(')
}

fn read_factor(edit input: Scanner) -> Quantity {
  base = if input.eat("(") {
    inner = read_product(edit input)
    if not input.eat(")") {
      fail syntax.expected(input, "`)` with no space, to end the unit")
    }

    inner
  } else {
    named = read_named(edit input)
    if named.kind is :reading(:gauge | :absolute) {
      fail Mistake { message: "only a pressure difference, such as bar, can be part of a unit" }
    }

    // In a unit such as degC/min, a degree can only mean a difference.
    is_degree = named.kind is :reading(:temperature)
    measured = if is_degree { Kind.amount(kind.temperature_dimension) } else { named.kind }
    Quantity { kind: measured, value: named.size }
  }

  if input.eat("^") { base.power(syntax.read_exponent(edit input)) } else { base }
}

fn read_product(edit input: Scanner) -> Quantity {
  max_depth 100

  var product = read_factor(edit input)
  while has_another_factor(input) {
    is_division = input.next() == '/'
    factor = read_factor(edit input)
    product = if is_division { product.divided_by(factor) } else { product.times(factor) }
  }

  product
}

pub fn read_unit(edit input: Scanner) -> Unit {
  _ = input.skip_to_token()
  start = input
  named = read_named(edit input)
  if input.peek_byte() != '^' and not has_another_factor(input) { return named }

  input = start
  product = read_product(edit input) catch failure {
    fail match failure {
      Mistake(mistake) => mistake
      quantity.Refusal(refusal) => syntax.mistake(refusal)
      TooDeep(_) => Mistake { message: "the unit has too many nested parentheses" }
    }
  }

  if product.kind == :amount(kind.temperature_dimension) {
    fail Mistake { message: "write a temperature or a difference in one unit: degC or delta_degC" }
  }

  from_zero(product.kind, product.value)
}

// The units that messages use. Any other kind is shown in SI base units.
const usual_names: List<Text> = [
  "degC", "delta_degC", "bara", "barg", "bar", "m2", "m3", "Hz", "m/s", "kg/s", "m3/h", "kg/m3",
  "N", "kJ", "kJ/kg", "kW", "V", "degC/min",
]

// Writes a value for a message, with up to this many decimals.
pub fn show(measured: Quantity, places: Size) -> Text {
  for name in usual_names {
    var input = scan.new(name)
    usual = read_unit(edit input) catch _ { panic("each of the usual units is known") }
    if usual.number_for(measured) is some(number) { return "{number.text(places)} {name}" }
  }

  :amount(dimension) = measured.kind else panic("each scale has a usual unit")
  number = measured.value.text(places)
  if dimension == kind.no_dimension { number } else { "{number} {dimension.base_units()}" }
}
