// What a formula means, for claims to compare the program with. It's never built, and it shares no
// arithmetic with the program, so that one slip can't be in both.
import ./fraction { Fraction }
import ./kind { Scale }
import ./quantity { Quantity }
import ./ratio { Ratio }
import ./unit { AirPressure, Unit }

// The power of each SI base unit.
pub spec data Powers { kg: Int = 0, m: Int = 0, s: Int = 0, kelvin: Int = 0, ampere: Int = 0 }

// `scale` is none unless this is a temperature, an absolute pressure or a gauge pressure.
pub spec data Measure { powers: Powers, scale: Scale?, value: Ratio }

pub spec fn of(exact: Quantity) -> Measure {
  base = exact.kind.dimension()
  Measure {
    powers: Powers { kg: base.kg, m: base.m, s: base.s, kelvin: base.kelvin, ampere: base.ampere },
    scale: if exact.kind is :reading(scale) { scale } else { none },
    value: exact.ratio(),
  }
}

pub spec fn Measure.describes(self, exact: Quantity) -> Bool {
  of(exact).powers == @powers and of(exact).scale == @scale and exact.ratio().is_same(@value)
}

// A number with its unit. A gauge pressure is counted from the air pressure, if there is one.
pub spec fn of_written(number: Fraction, written: Unit, air: AirPressure?) -> Measure {
  zero = of(Quantity { kind: written.kind, value: written.zero })
  above_zero = number.ratio().times(written.size.ratio())
  if zero.scale == :gauge and air is some(known) {
    return Measure { ..zero, scale: :absolute, value: known.pascals.ratio().plus(above_zero) }
  }

  Measure { ..zero, value: zero.value.plus(above_zero) }
}

spec fn Powers.times(self, other: Powers, exponent: Int) -> Powers {
  Powers {
    kg: @kg + exponent * other.kg,
    m: @m + exponent * other.m,
    s: @s + exponent * other.s,
    kelvin: @kelvin + exponent * other.kelvin,
    ampere: @ampere + exponent * other.ampere,
  }
}

// Each operation gives none where it makes no sense.

pub spec fn Measure.plus(self, other: Measure) -> Measure? {
  if @powers != other.powers or (@scale is not none and other.scale is not none) { return none }
  Measure { powers: @powers, scale: @scale else other.scale, value: @value.plus(other.value) }
}

pub spec fn Measure.minus(self, other: Measure) -> Measure? {
  if @powers != other.powers or (other.scale is not none and other.scale != @scale) { return none }
  scale = if other.scale is none { @scale } else { none }
  Measure { powers: @powers, scale, value: @value.plus(other.value.negated()) }
}

pub spec fn Measure.times(self, other: Measure) -> Measure? {
  if @scale is not none or other.scale is not none { return none }
  Measure { powers: @powers.times(other.powers, 1), scale: none, value: @value.times(other.value) }
}

pub spec fn Measure.divided_by(self, other: Measure) -> Measure? {
  if @scale is not none or other.scale is not none or other.value.top == 0 { return none }
  value = @value.times(other.value.inverse())
  Measure { powers: @powers.times(other.powers, -1), scale: none, value }
}

pub spec fn Measure.lesser(self, other: Measure) -> Measure? {
  if @powers != other.powers or @scale != other.scale { return none }
  if @value.is_below(other.value) { self } else { other }
}

pub spec fn Measure.greater(self, other: Measure) -> Measure? {
  if @powers != other.powers or @scale != other.scale { return none }
  if @value.is_below(other.value) { other } else { self }
}

pub spec fn Measure.negated(self) -> Measure? {
  if @scale is not none { return none }
  Measure { ..self, value: @value.negated() }
}

pub spec fn Measure.power(self, exponent: Int) -> Measure? {
  if @scale is not none or (exponent < 0 and @value.top == 0) { return none }
  Measure { powers: Powers {}.times(@powers, exponent), scale: none, value: @value.power(exponent) }
}

// The same thing, on a scale whose zero is lower by that many kelvins or pascals.
pub spec fn Measure.shifted(self, scale: Scale, shift: Int) -> Measure {
  if @scale != scale { return self }
  Measure {
    ..self,
    value: Ratio { top: @value.top + shift * @value.bottom, bottom: @value.bottom },
  }
}
