fn quantity(value: Int, measured: Kind) -> Quantity {
  Quantity { kind: measured, value: fraction.of(value) }
}

fn kelvin(value: Int) -> Quantity { quantity(value, :reading(:temperature)) }
fn warming(value: Int) -> Quantity { quantity(value, :amount(kind.temperature_dimension)) }
fn meters(value: Int) -> Quantity { quantity(value, :amount(Dimension { m: 1 })) }

test "temperatures and their differences stay apart" {
  expect kelvin(400).minus(kelvin(300)) == warming(100)
  expect kelvin(400).minus(warming(300)) == kelvin(100)
  expect warming(5).plus(kelvin(300)) == kelvin(305)
  expect kelvin(1).plus(kelvin(1)) fails :cannot_add(_, _)
  expect warming(1).minus(kelvin(1)) fails :cannot_subtract(_, _)
  expect kelvin(1).is_below(warming(2)) fails :cannot_compare(_, _)
}

test "gauge and absolute pressures don't mix" {
  gauge = quantity(5, :reading(:gauge))
  absolute = quantity(7, :reading(:absolute))
  expect absolute.minus(gauge) fails :cannot_subtract(_, _)
  expect absolute.is_below(gauge) fails :cannot_compare(_, _)
  expect gauge.minus(gauge) == quantity(0, :amount(kind.pressure_dimension))
}

test "no reading can be scaled" (scale: kind.Scale, exponent: Exponent) {
  reading = quantity(3, :reading(scale))
  expect reading.times(meters(2)) fails :cannot_scale(_)
  expect meters(2).divided_by(reading) fails :cannot_scale(_)
  expect reading.negated() fails :cannot_scale(_)
  expect reading.power(exponent) fails :cannot_scale(_)
}

test "products and powers carry their dimensions" {
  expect meters(2).power(3) == quantity(8, :amount(Dimension { m: 3 }))
  expect meters(2).power(-1).times(meters(6)) == plain(fraction.of(3))
  expect meters(2).power(0) == plain(fraction.of(1))
  expect meters(2).divided_by(meters(0)) fails :division_by_zero
  expect meters(1).power(99).times(meters(1)) fails :exponent_too_large
  expect plain(fraction.of(10)).power(99).power(99) fails :too_many_digits
}

test "a gauge pressure or a difference may be negative, and other readings may not" {
  expect kelvin(0).impossibility() is none
  expect kelvin(-1).impossibility() == "below absolute zero"
  expect quantity(-1, :reading(:absolute)).impossibility() == "below vacuum"
  expect quantity(-1, :reading(:gauge)).impossibility() is none
  expect warming(-1).impossibility() is none
}

expect Kind.amount(Dimension { kg: 1, s: -1 }).description() == "a mass flow"
expect Kind.amount(Dimension { m: 1, s: -2 }).description() == "an amount in m*s^-2"
