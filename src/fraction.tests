type Positive = Int where 1 <= it <= 1000

fn ratio(top: Int, bottom: Int) -> Fraction {
  of(top).divided_by(of(bottom)) else panic("the test divided by zero")
}

test "equal values are equal, however they were reached" {
  expect ratio(1, 10).plus(ratio(2, 10)) == ratio(3, 10)
  expect ratio(2, -4) == ratio(-1, 2)
  expect ratio(0, -7) == of(0)
  expect ratio(29, 100).times(of(100)).rounded(:floor) == Integer.from_int(29)
  expect of(1).divided_by(of(0)) is none
}

test "each operation is undone by its opposite" (a: Int, b: Positive, c: Int, d: Positive) {
  left = ratio(a, b)
  right = ratio(c, d)
  expect left.plus(right).minus(right) == left
  if c != 0 { expect left.times(right).divided_by(right) == left }
}

test "scientific notation is exact, up to the longest number" {
  expect scientific(Integer.from_int(125), -2) == ratio(5, 4)
  expect scientific(Integer.from_int(-3), 3) == of(-3000)
  expect scientific(Integer.from_int(9), 4999) is not none
  expect scientific(Integer.from_int(9), 5000) is none
  expect scientific(Integer.from_int(1), Int.min_value()) is none
}

test "a count is written with exactly its places" {
  expect fixed_text(Integer.from_int(-50), 3) == "-0.050"
  expect fixed_text(Integer.from_int(1200), 2) == "12.00"
  expect fixed_text(Integer.from_int(0), 0) == "0"
}

test "text shows when digits were cut" {
  expect of(100).text() == "100"
  expect of(100).text(0) == "100"
  expect of(0).text() == "0"
  expect ratio(-5, 4).text() == "-1.25"
  expect ratio(2, 3).text() == "0.666666..."
  expect ratio(-1, 10_000_000).text() == "-0.000000..."
}
