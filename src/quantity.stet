// Exact values that know what they measure.
import ./fraction { Fraction }
import ./kind { Dimension, Exponent, Kind }
import ./ratio { Ratio }

// `value` is in SI units. A temperature is counted from absolute zero, an absolute pressure from
// vacuum, and a gauge pressure from an air pressure that nobody has supplied.
pub data Quantity { kind: Kind, value: Fraction }

pub spec fn Quantity.ratio(self) -> Ratio { @value.ratio() }

pub type Refusal =
  | cannot_add(Kind, Kind)
  | cannot_subtract(Kind, Kind)
  | cannot_compare(Kind, Kind)
  | cannot_scale(kind.Scale)
  | division_by_zero
  | too_many_digits
  | exponent_too_large

// Whether the operation makes no sense, as opposed to being too large for the program.
pub spec fn Refusal.is_for_sense(self) -> Bool {
  self is not :too_many_digits | :exponent_too_large
}

pub fn plain(take value: Fraction) -> Quantity { Quantity { kind: kind.plain, value } }

fn checked(measured: Kind, take value: Fraction) -> Quantity {
  if value.is_too_long() { fail Refusal.too_many_digits }
  Quantity { kind: measured, value }
}

pub fn Quantity.plus(self, other: Quantity) -> Quantity {
  claim if succeeds { @kind.plus(other.kind) == result.kind }
  claim if succeeds { result.ratio().is_same(@ratio().plus(other.ratio())) }

  sum = @kind.plus(other.kind) else fail Refusal.cannot_add(@kind, other.kind)
  checked(sum, @value.plus(other.value))
}

pub fn Quantity.minus(self, other: Quantity) -> Quantity {
  claim if succeeds { @kind.minus(other.kind) == result.kind }
  claim if succeeds {
    result.ratio().is_same(@ratio().plus(other.ratio().negated()))
  }

  difference = @kind.minus(other.kind) else fail Refusal.cannot_subtract(@kind, other.kind)
  checked(difference, @value.minus(other.value))
}

// Twice 20 degC is 40 degC or 313.15 degC, depending on the zero, so only an amount can be scaled.
fn Quantity.dimension_to_scale(self) -> Dimension {
  match @kind {
    :amount(dimension) => dimension
    :reading(scale) => fail Refusal.cannot_scale(scale)
  }
}

fn product_kind(left: Quantity, right: Quantity, power: Exponent) -> Kind {
  product = left.dimension_to_scale().times(right.dimension_to_scale(), power)
  :amount(product else fail Refusal.exponent_too_large)
}

pub fn Quantity.times(self, other: Quantity) -> Quantity {
  claim if succeeds {
    @kind is :amount(left)
      and other.kind is :amount(right)
      and result.kind is :amount(product)
      and kind.is_combined(product, left, right, 1)
  }

  claim if succeeds { result.ratio().is_same(@ratio().times(other.ratio())) }

  checked(product_kind(self, other, 1), @value.times(other.value))
}

pub fn Quantity.divided_by(self, other: Quantity) -> Quantity {
  claim if succeeds {
    @kind is :amount(left)
      and other.kind is :amount(right)
      and result.kind is :amount(quotient)
      and kind.is_combined(quotient, left, right, -1)
  }

  claim if succeeds {
    result.ratio().is_same(@ratio().times(other.ratio().inverse()))
  }

  quotient = product_kind(self, other, -1)
  checked(quotient, @value.divided_by(other.value) else fail Refusal.division_by_zero)
}

pub fn Quantity.negated(self) -> Quantity {
  claim if succeeds { @kind is :amount(_) and result.kind == @kind }
  claim if succeeds { result.ratio().is_same(@ratio().negated()) }

  @times(plain(fraction.of(-1)))
}

pub fn Quantity.power(self, exponent: Exponent) -> Quantity {
  claim if succeeds {
    @kind is :amount(base)
      and result.kind is :amount(raised)
      and kind.is_combined(raised, Dimension {}, base, exponent)
  }

  claim if succeeds { result.ratio().is_same(@ratio().power(exponent)) }
  claim if fails refusal and refusal.is_for_sense() {
    @kind is :reading(_) or (exponent < 0 and @value.top() == 0)
  }

  _ = @dimension_to_scale()  // A reading is refused even if the exponent is 0.
  var product = plain(fraction.of(1))
  for count in 0..exponent.abs() {
    spec done = if exponent > 0 { count } else { -count }

    invariant product.kind is :amount(raised)
      and kind.is_combined(raised, Dimension {}, @kind.dimension(), done)
    invariant product.ratio().is_same(@ratio().power(done))

    spec before = product.ratio()
    product = if exponent > 0 { product.times(self) } else { product.divided_by(self) }
    proof {
      factor = if exponent > 0 { @ratio() } else { @ratio().inverse() }
      ratio.same_answers(before, factor, @ratio().power(done), factor)
      ratio.same_in_turn(product.ratio(), before.times(factor), @ratio().power(done).times(factor))
    }
  }

  product
}

pub fn Quantity.is_below(self, other: Quantity) -> Bool {
  claim fails == (@kind != other.kind)
  claim if succeeds { result == @ratio().is_below(other.ratio()) }

  if @kind != other.kind { fail Refusal.cannot_compare(@kind, other.kind) }
  @value.is_below(other.value)
}

// Says what's wrong if nothing in nature could have this value.
pub fn Quantity.impossibility(self) -> Str? {
  if not @value.is_negative() { return none }
  match @kind {
    :reading(:temperature) => "below absolute zero"
    :reading(:absolute) => "below vacuum"
    :reading(:gauge) | :amount(_) => none
  }
}

fn mixes_gauge_and_absolute(first: Kind, second: Kind) -> Bool {
  (first, second) is (:reading(:gauge), :reading(:absolute))
    | (:reading(:absolute), :reading(:gauge))
}

pub fn Refusal.is_for_lack_of_air(self) -> Bool {
  self is :cannot_subtract(left, right) | :cannot_compare(left, right)
    and mixes_gauge_and_absolute(left, right)
}

// Returns advice to add to a message about two kinds that don't match, or "" if there's none.
pub fn advice(first: Kind, second: Kind) -> Text {
  if mixes_gauge_and_absolute(first, second) {
    return "; the section with the gauge pressure has no air_pressure"
  }

  match (first, second) {
    (:reading(scale), :amount(dimension)) | (:amount(dimension), :reading(scale))
      if dimension == scale.difference => if scale is :temperature {
        "; degC is a temperature, and delta_degC a difference"
      } else {
        "; barg and bara are pressures, and bar a difference"
      }
    else => ""
  }
}

pub fn Refusal.message(self) -> Text {
  match self {
    :cannot_add(left, right) => "can't add {right.description()} to {left.description()}"
    :cannot_subtract(left, right) =>
      "can't subtract {right.description()} from {left.description()}{advice(left, right)}"
    :cannot_compare(left, right) =>
      "can't compare {left.description()} with {right.description()}{advice(left, right)}"
    :cannot_scale(:temperature) =>
      "can't multiply, divide or negate a temperature; subtract a zero first, such as 0 K"
    :cannot_scale(:absolute | :gauge) =>
      "can't multiply, divide or negate a pressure; subtract a zero first, 0 barg or 0 bara"
    :division_by_zero => "division by zero"
    :too_many_digits => "the exact value has more than {fraction.max_digits.with_commas()} digits"
    :exponent_too_large => "a unit's exponent is outside -99 to 99"
  }
}
