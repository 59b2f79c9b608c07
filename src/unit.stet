// Converts between a number in some unit and the quantity that it stands for.
import ./fraction { Fraction }
import ./kind { Kind }
import ./quantity { Quantity }
import ./ratio

// A number n in this unit stands for `zero + n * size` in SI units.
pub data Unit { kind: Kind, size: Fraction, zero: Fraction } where size.is_positive()

pub fn no_unit() -> Unit {
  Unit { kind: kind.plain, size: fraction.of(1), zero: fraction.of(0) }
}

pub data AirPressure { pascals: Fraction }

pub fn Unit.needs_air(self) -> Bool { @kind is :reading(:gauge) }

// Where the air pressure is known, a gauge unit measures absolute pressure, with its zero at that
// pressure. This is the only bridge between the two. Crossing it where a gauge pressure is written
// keeps the value right when it's used in a section that has other air.
pub fn Unit.in_air(self, air: AirPressure?) -> Unit {
  claim if air is none or @kind != :reading(:gauge) { result == self }
  claim if air is some(known) and @kind == :reading(:gauge) {
    result.kind == :reading(:absolute) and result.size == @size and result.zero == known.pascals
  }

  if @needs_air() and air is some(known) {
    return Unit { kind: :reading(:absolute), size: @size, zero: known.pascals }
  }

  self
}

// Whether `value == zero + number * size`, with the denominators multiplied out.
pub spec fn Unit.reads_as(self, number: Fraction, value: Fraction) -> Bool {
  (value.top() * @zero.bottom() - @zero.top() * value.bottom()) * number.bottom() * @size.bottom()
    == number.top() * @size.top() * value.bottom() * @zero.bottom()
}

// Whether the quantity is that many of this unit.
pub spec fn Unit.measures(self, measured: Quantity, number: Fraction) -> Bool {
  measured.kind == @kind and @reads_as(number, measured.value)
}

pub fn Unit.quantity(self, number: Fraction) -> Quantity {
  claim result.kind == @kind
  claim @reads_as(number, result.value)
  claim result.ratio().is_same(@zero.ratio().plus(number.ratio().times(@size.ratio())))

  above_zero = number.times(@size)
  value = @zero.plus(above_zero)
  proof {
    (zero, product) = (@zero.ratio(), number.ratio().times(@size.ratio()))
    ratio.same_answers(zero, above_zero.ratio(), zero, product)
    ratio.same_in_turn(value.ratio(), zero.plus(above_zero.ratio()), zero.plus(product))
  }

  Quantity { kind: @kind, value }
}

// Returns none if the unit measures something else.
pub fn Unit.number_for(self, measured: Quantity) -> Fraction? {
  claim (result is not none) == (measured.kind == @kind)
  claim if result is some(number) { @reads_as(number, measured.value) }

  if measured.kind != @kind { return none }
  above_zero = measured.value.minus(@zero)
  number = above_zero.divided_by(@size) else panic("a unit's size is positive")
  proof fraction.equal_ratios(
    above_zero,
    measured.value.top() * @zero.bottom() - @zero.top() * measured.value.bottom(),
    measured.value.bottom() * @zero.bottom(),
    number.top() * @size.top(),
    number.bottom() * @size.bottom(),
  )
  number
}
