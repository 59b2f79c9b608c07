// Exact fractions of any size. Floats won't do here: 0.29 bar would floor to 28 kPa, and a value
// that's exactly on its limit could land on either side of it.
import big { Integer }
import ./numeral
import ./ratio { Ratio }

// It's kept in lowest terms, so `==` compares values.
pub type Fraction { pub readonly numerator: Integer, pub readonly denominator: Integer }
  claim @denominator.value() > 0

// Whether this fraction equals `top / bottom`.
pub spec fn Fraction.is_ratio(self, top: Int, bottom: Int) -> Bool {
  bottom != 0 and @top() * bottom == top * @bottom()
}

pub spec fn Fraction.top(self) -> Int { @numerator.value() }
pub spec fn Fraction.bottom(self) -> Int { @denominator.value() }
pub spec fn Fraction.ratio(self) -> Ratio { Ratio { top: @top(), bottom: @bottom() } }

pub spec fn Fraction.is_at_most(self, other: Fraction) -> Bool {
  @top() * other.bottom() <= other.top() * @bottom()
}

// Two ratios that equal the same fraction equal each other.
pub proof fn equal_ratios(both: Fraction, a: Int, b: Int, c: Int, d: Int) {
  require both.is_ratio(a, b) and both.is_ratio(c, d)
  claim a * d == c * b
}

// A few lines that each square the one before would otherwise use up all time and memory.
pub const max_digits = 5_000
const max_bits = 16_610  // This is enough for every number of `max_digits` digits.

pub fn whole(take number: Integer) -> Fraction {
  claim result.top() == (old number).value() and result.bottom() == 1

  Fraction { numerator: number, denominator: Integer.from_int(1) }
}

pub fn of(number: Int) -> Fraction { whole(Integer.from_int(number)) }

pub fn power_of_ten(exponent: Size) -> Integer { Integer.from_int(10).pow(exponent) }

fn divide_exactly(number: Integer, divisor: Integer) -> Integer {
  claim result.value() * divisor.value() == number.value()

  division = number.div_rem_floor(divisor) else panic("a common divisor isn't zero")
  if not division.remainder.is_zero() { panic("a common divisor leaves no remainder") }
  division.quotient
}

fn reduced(top: Integer, bottom: Integer) -> Fraction {
  proved require bottom.value() != 0
  claim result.is_ratio(top.value(), bottom.value())

  common = Integer.from_sign_and_magnitude(bottom.negative, top.magnitude.gcd(bottom.magnitude))
  Fraction { numerator: divide_exactly(top, common), denominator: divide_exactly(bottom, common) }
}

pub fn Fraction.plus(self, other: Fraction) -> Fraction {
  claim result.is_ratio(
    @top() * other.bottom() + other.top() * @bottom(),
    @bottom() * other.bottom(),
  )

  top = @numerator.mul(other.denominator).add(other.numerator.mul(@denominator))
  reduced(top, @denominator.mul(other.denominator))
}

pub fn Fraction.minus(self, other: Fraction) -> Fraction {
  claim result.is_ratio(
    @top() * other.bottom() - other.top() * @bottom(),
    @bottom() * other.bottom(),
  )

  top = @numerator.mul(other.denominator).sub(other.numerator.mul(@denominator))
  reduced(top, @denominator.mul(other.denominator))
}

pub fn Fraction.negated(self) -> Fraction {
  claim result.ratio() == @ratio().negated()

  Fraction { numerator: @numerator.neg(), denominator: @denominator }
}

pub fn Fraction.times(self, other: Fraction) -> Fraction {
  claim result.is_ratio(@top() * other.top(), @bottom() * other.bottom())

  reduced(@numerator.mul(other.numerator), @denominator.mul(other.denominator))
}

pub fn Fraction.divided_by(self, other: Fraction) -> Fraction? {
  claim (result is none) == (other.top() == 0)
  claim if result is some(quotient) {
    quotient.is_ratio(@top() * other.bottom(), @bottom() * other.top())
  }

  if other.numerator.is_zero() { return none }
  reduced(@numerator.mul(other.denominator), @denominator.mul(other.numerator))
}

pub fn Fraction.is_below(self, other: Fraction) -> Bool {
  claim result == not other.is_at_most(self)

  @numerator.mul(other.denominator).compare(other.numerator.mul(@denominator)) < 0
}

pub fn Fraction.is_negative(self) -> Bool { @numerator.negative }

pub fn Fraction.is_positive(self) -> Bool {
  claim result == (@top() > 0)

  @numerator.sign() > 0
}

pub fn Fraction.is_too_long(self) -> Bool {
  max(@numerator.magnitude.bit_length(), @denominator.magnitude.bit_length()) > max_bits
}

// Returns none unless this is a whole number.
pub fn Fraction.to_integer(self) -> Integer? {
  claim (result is not none) == (@top() % @bottom() == 0)
  claim if result is some(number) { number.value() * @bottom() == @top() }

  division = @numerator.div_rem_floor(@denominator) else panic("a denominator isn't zero")
  if division.remainder.is_zero() { division.quotient } else { none }
}

pub fn Fraction.rounded(self, rounding: Round) -> Integer {
  claim big.is_rounded_quotient(result.value(), @top(), @bottom(), rounding)

  @numerator.div_rounded(@denominator, rounding) else panic("a denominator isn't zero")
}

// Returns `digits` times ten to the power `exponent`, or none if that's too long.
pub fn scientific(digits: Integer, exponent: Int) -> Fraction? {
  if not -max_digits <= exponent <= max_digits { return none }
  scale = power_of_ten(exponent.abs())
  number = if exponent < 0 { reduced(digits, scale) } else { whole(digits.mul(scale)) }
  if number.is_too_long() { none } else { number }
}

// Writes a count of tenths, hundredths and so on, as in "-0.050" for -50 with three places.
pub fn fixed_text(count: Integer, places: Size) -> Text {
  claim result == numeral.of(count.value(), places)

  sign = if count.negative { "-" } else { "" }
  digits = count.magnitude.decimal().pad_start(places + 1, '0')
  proof numeral.digits_are_characters(decimal(count.magnitude.value()))
  prove count.negative == (count.value() < 0)
  point = digits.size - places
  if places == 0 { "{sign}{digits}" } else { "{sign}{digits[..point]}.{digits[point..]}" }
}

// Writes up to this many decimals, and "..." if more follow. It cuts and never rounds, so that
// 1.9999999 can't be read as 2.
pub fn Fraction.text(self, places: Size = 6) -> Text {
  scaled = @times(whole(power_of_ten(places)))
  sign = if @is_negative() { "-" } else { "" }
  digits = fixed_text(scaled.rounded(:down).abs(), places)
  if scaled.to_integer() is none { return "{sign}{digits}..." }

  var end = digits.size
  while places > 0 and digits[end - 1] == '0' { end -= 1 }
  sign + digits[..end].trim_suffix(".")
}
