// Rounds a number for a controller, and tests its limits.
import big { Integer }
import ./fraction { Fraction }
import ./numeral

pub type Decimals = Int where 0 <= it <= fraction.max_digits

pub table Rounding | mode: Round {
  nearest          | :half_up
  nearest_even     | :half_even
  floor            | :floor
  ceiling          | :ceiling
  toward_zero      | :down
  away_from_zero   | :up
}

// The limits are inclusive, and apply to the number that the controller gets.
pub data Encoding {
  decimals: Decimals = 0,
  rounding: Rounding? = none,
  minimum: Fraction? = none,
  maximum: Fraction? = none,
}

// A count is a number without its decimal point, so 1.25 with two decimals is 125.
spec fn Encoding.scale(self) -> Int { big.power(10, @decimals) }

spec fn Encoding.is_too_low(self, count: Int) -> Bool {
  @minimum is some(limit) and count * limit.bottom() < limit.top() * @scale()
}

spec fn Encoding.is_too_high(self, count: Int) -> Bool {
  @maximum is some(limit) and count * limit.bottom() > limit.top() * @scale()
}

// What each rounding means, in terms of how far it moves the number, where `step` is one count.
spec fn Encoding.rounds_to(self, number: Fraction, count: Int) -> Bool {
  step = number.bottom()
  moved_up = count * step - number.top() * @scale()
  moved_out = if number.top() < 0 { -moved_up } else { moved_up }
  match @rounding {
    none => moved_up == 0
    some(:floor) => -step < moved_up <= 0
    some(:ceiling) => 0 <= moved_up < step
    some(:toward_zero) => -step < moved_out <= 0
    some(:away_from_zero) => 0 <= moved_out < step
    some(:nearest) => -step < 2 * moved_out <= step
    some(:nearest_even) =>
      -step <= 2 * moved_up <= step and (-step < 2 * moved_up < step or count % 2 == 0)
  }
}

// A number that may go in a controller's file. Only this module can make one.
pub type Exported {
  pub readonly exact: Fraction,
  pub readonly count: Integer,
  pub readonly encoding: Encoding,
}
  claim @encoding.rounds_to(@exact, @count.value())
  claim not @encoding.is_too_low(@count.value()) and not @encoding.is_too_high(@count.value())

pub type Verdict = exported(Exported) | needs_rounding | too_low(Integer) | too_high(Integer)

pub fn Encoding.encode(self, number: Fraction) -> Verdict {
  // A number is refused only for a true reason.
  claim match result {
    :exported(exported) => exported.exact == number and exported.encoding == self
    :needs_rounding => @rounding is none and number.top() * @scale() % number.bottom() != 0
    :too_low(count) => @rounds_to(number, count.value()) and @is_too_low(count.value())
    :too_high(count) => @rounds_to(number, count.value()) and @is_too_high(count.value())
  }

  count = @count_for(number) else return :needs_rounding
  if @minimum is some(limit) and @compare(count, limit) < 0 { return :too_low(count) }
  if @maximum is some(limit) and @compare(count, limit) > 0 { return :too_high(count) }
  :exported(Exported { exact: number, count, encoding: self })
}

fn Encoding.count_for(self, number: Fraction) -> Integer? {
  claim if result is some(count) { @rounds_to(number, count.value()) }

  scaled = number.numerator.mul(fraction.power_of_ten(@decimals))
  if @rounding is some(rounding) {
    return scaled.div_rounded(number.denominator, rounding.mode)
      else panic("a denominator isn't zero")
  }

  division = scaled.div_rem_floor(number.denominator) else panic("a denominator isn't zero")
  if division.remainder.is_zero() { division.quotient } else { none }
}

fn Encoding.compare(self, count: Integer, limit: Fraction) -> Int {
  count.mul(limit.denominator).compare(limit.numerator.mul(fraction.power_of_ten(@decimals)))
}

pub spec fn Exported.numeral(self) -> [u8] { numeral.of(@count.value(), @encoding.decimals) }

pub fn Exported.text(self) -> Text {
  claim result == @numeral()
  claim numeral.reads_as(result, @count.value(), @encoding.decimals)

  fraction.fixed_text(@count, @encoding.decimals)
}

pub spec fn Exported.is_number(self, number: Fraction) -> Bool {
  number.is_ratio(@count.value(), @encoding.scale())
}

// The number that the controller reads.
pub fn Exported.number(self) -> Fraction {
  claim @is_number(result)

  fraction.whole(@count).divided_by(fraction.whole(fraction.power_of_ten(@encoding.decimals)))
    else panic("a power of ten isn't zero")
}

// Shows an unrounded number with enough digits to see how it rounds.
pub fn Encoding.show(self, number: Fraction) -> Text { number.text(places: @decimals + 4) }
