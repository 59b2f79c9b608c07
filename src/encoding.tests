fn hundredths(count: Int) -> Fraction {
  fraction.scientific(Integer.from_int(count), -2) else panic("it's short")
}

fn Encoding.outcome(self, count_of_hundredths: Int) -> Text {
  match @encode(hundredths(count_of_hundredths)) {
    :exported(exported) => exported.text()
    :needs_rounding => "needs rounding"
    :too_low(count) => "{count} is too low"
    :too_high(count) => "{count} is too high"
  }
}

test "each rounding, on ties and on both sides of zero" {
  expected: List<(Rounding, Str)> = [
    (:nearest, "-3 -2 0 2 2 3 4"),
    (:nearest_even, "-2 -2 0 2 2 2 4"),
    (:floor, "-3 -2 -1 2 2 2 3"),
    (:ceiling, "-2 -1 0 2 3 3 4"),
    (:toward_zero, "-2 -1 0 2 2 2 3"),
    (:away_from_zero, "-3 -2 -1 2 3 3 4"),
  ]
  for (rounding, row) in expected {
    encoding = Encoding { rounding }
    expect [-250, -150, -1, 200, 249, 250, 350].map(n => encoding.outcome(n)).join(" ") == row
  }
}

test "nothing is rounded unless a rounding is declared" {
  expect Encoding {}.outcome(300) == "3"
  expect Encoding {}.outcome(301) == "needs rounding"
  expect Encoding { decimals: 3 }.outcome(-1) == "-0.010"
  expect Encoding { decimals: 1 }.outcome(-1) == "needs rounding"
}

test "the limits are inclusive, and apply after rounding" {
  encoding = Encoding { rounding: :nearest, minimum: hundredths(0), maximum: hundredths(9990) }
  expect encoding.outcome(0) == "0"
  expect encoding.outcome(-49) == "0"
  expect encoding.outcome(-50) == "-1 is too low"
  expect encoding.outcome(9950) == "100 is too high"
  expect Encoding { ..encoding, decimals: 1 }.outcome(9990) == "99.9"
}
