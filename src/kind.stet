// What a number measures, and which arithmetic makes sense for it.

pub type Exponent = Int where -99 <= it <= 99

// The power of each SI base unit.
pub data Dimension {
  kg: Exponent = 0,
  m: Exponent = 0,
  s: Exponent = 0,
  kelvin: Exponent = 0,
  ampere: Exponent = 0,
}

pub const no_dimension = Dimension {}
pub const temperature_dimension = Dimension { kelvin: 1 }
pub const pressure_dimension = Dimension { kg: 1, m: -1, s: -2 }

// The scales whose zero matters, with the dimension of the difference between two readings.
pub table Scale | difference: Dimension | description: Str {
  temperature   | temperature_dimension | "a temperature"
  absolute      | pressure_dimension    | "an absolute pressure"
  gauge         | pressure_dimension    | "a gauge pressure"
}

// A reading is a point on a scale. Everything else is an amount, which includes the difference
// between two readings.
pub type Kind = amount(Dimension) | reading(Scale)

pub const plain = Kind.amount(no_dimension)

// Whether `result` is the dimension of a product (`sign` is 1) or a quotient (`sign` is -1).
pub spec fn is_combined(result: Dimension, left: Dimension, right: Dimension, sign: Int) -> Bool {
  result.kg == left.kg + sign * right.kg
    and result.m == left.m + sign * right.m
    and result.s == left.s + sign * right.s
    and result.kelvin == left.kelvin + sign * right.kelvin
    and result.ampere == left.ampere + sign * right.ampere
}

// Multiplies by a power of another dimension. Returns none if an exponent gets out of range.
pub fn Dimension.times(self, other: Dimension, power: Exponent) -> Dimension? {
  claim if result is some(product) { is_combined(product, self, other, power) }

  Dimension {
    kg: try Exponent.of(@kg + power * other.kg),
    m: try Exponent.of(@m + power * other.m),
    s: try Exponent.of(@s + power * other.s),
    kelvin: try Exponent.of(@kelvin + power * other.kelvin),
    ampere: try Exponent.of(@ampere + power * other.ampere),
  }
}

// How many temperatures, or pressures of one sort, a value of this kind stands for. Counting them
// on both sides of a formula shows that none appears from nowhere or turns into another.
pub spec fn Kind.readings(self, scale: Scale) -> Int {
  if self == :reading(scale) { 1 } else { 0 }
}

pub spec fn Kind.dimension(self) -> Dimension {
  match self {
    :amount(dimension) => dimension
    :reading(:temperature) => Dimension { kelvin: 1 }
    :reading(:absolute | :gauge) => Dimension { kg: 1, m: -1, s: -2 }
  }
}

pub fn Kind.plus(self, other: Kind) -> Kind? {
  claim (result is not none)
    == (@dimension() == other.dimension() and (self is :amount(_) or other is :amount(_)))
  claim if result is some(sum) {
    sum.dimension() == @dimension() and every scale: Scale {
      sum.readings(scale) == @readings(scale) + other.readings(scale)
    }
  }

  match (self, other) {
    (:amount(left), :amount(right)) if left == right => self
    (:reading(scale), :amount(change)) if change == scale.difference => self
    (:amount(change), :reading(scale)) if change == scale.difference => other
    else => none
  }
}

pub fn Kind.minus(self, other: Kind) -> Kind? {
  claim (result is not none)
    == (@dimension() == other.dimension() and (other is :amount(_) or other == self))
  claim if result is some(difference) {
    difference.dimension() == @dimension() and every scale: Scale {
      difference.readings(scale) == @readings(scale) - other.readings(scale)
    }
  }

  match (self, other) {
    (_, :amount(_)) => @plus(other)
    (:reading(left), :reading(right)) if left == right => :amount(left.difference)
    else => none
  }
}

const dimension_names: List<(Dimension, Text)> = [
  (no_dimension, "a plain number"),
  (temperature_dimension, "a temperature difference"),
  (pressure_dimension, "a pressure difference"),
  (Dimension { m: 1 }, "a length"),
  (Dimension { m: 2 }, "an area"),
  (Dimension { m: 3 }, "a volume"),
  (Dimension { kg: 1 }, "a mass"),
  (Dimension { s: 1 }, "a time"),
  (Dimension { s: -1 }, "a frequency"),
  (Dimension { m: 1, s: -1 }, "a speed"),
  (Dimension { kg: 1, s: -1 }, "a mass flow"),
  (Dimension { m: 3, s: -1 }, "a volume flow"),
  (Dimension { kg: 1, m: -3 }, "a density"),
  (Dimension { kg: 1, m: 2, s: -3 }, "a power"),
  (Dimension { ampere: 1 }, "a current"),
]

fn Dimension.description(self) -> Text {
  if dimension_names.first_where(named => named.0 == self) is some(named) { return named.1 }
  "an amount in {@base_units()}"
}

pub fn Dimension.base_units(self) -> Text {
  powers: List<(Str, Int)> = [("kg", @kg), ("m", @m), ("s", @s), ("K", @kelvin), ("A", @ampere)]
  factors = powers
    .filter(((_, power)) => power != 0)
    .map(((symbol, power)) => if power == 1 { "{symbol}" } else { "{symbol}^{power}" })
  factors.join("*")
}

pub fn Kind.description(self) -> Text {
  match self {
    :amount(dimension) => dimension.description()
    :reading(scale) => scale.description
  }
}
