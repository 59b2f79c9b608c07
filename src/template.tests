fn problems_in(text: Str) -> List<Text> {
  parse(text).1.map(problem => "{problem.line}: {problem.message}")
}

fn field_of(line: Str) -> Field {
  (blocks, problems) = parse("[plc]\n{line}")
  expect problems.is_empty()
  blocks[0].fields.values()[0]
}

test "a block is for the top level, one section or each subsection" {
  (blocks, _) = parse("[a]\nX = x\n[b for w.w1]\nX = x\n[c for w.north.*]\nX = x")
  expect blocks.map(block => block.target) == [:top, :section("w.w1"), :each_child("w.north")]
}

test "a field's options come in any order" {
  field = field_of("T = w.t in 0.1  degC, max 300 degC, round floor, min -5, decimals 2")
  expect field.reference == "w.t"
  expect field.unit_text == "0.1 degC"
  expect field.unit.size.text() == "0.1"
  expect field.unit.zero.text() == "273.15"
  expect field.rounding == :floor
  expect field.decimals == 2
  expect field.minimum?.bound == :bare(fraction.of(-5))
  expect field.maximum?.written == "300 degC"
}

test "words of the template can also be units and settings" {
  expect field_of("L = in in in, max 3 in").unit.size.text() == "0.0254"
  expect field_of("D = delay in min, min 1 min, max max").maximum?.bound == :setting("max")
  expect field_of("G = gain in 0.001").unit.kind == unit.no_unit().kind
}

test "every wrong line is reported" {
  text = """
    A = a
    [plc]
    A = a, min 1, min 2
    B = b in 0 m
    C = c, round up
    D = d, decimals 1.5
    E = e in m max 3
    F = f, limit 3
    G = g
    G = g
    [other for]
    G = g
    """
  expect problems_in(text) == [
    "1: a field needs a [controller] above it",
    "3: `min` is given twice",
    "4: a unit's step can't be 0",
    "5: expected a rounding (nearest, nearest_even, floor, ceiling, toward_zero, away_from_zero)"
      + ", but found `up`",
    "6: decimals has to be a whole number up to 5,000",
    "7: expected `,` or the end of the line, but found `max 3`",
    "8: expected round, decimals, min or max, but found `limit`",
    "10: G is already on line 9",
    "11: expected a section's name, but found `]`",
  ]
}

test "no number in a field can be written with a comma" (before: u8, after: u16) {
  for field in ["x in N", "x in N m", "x, decimals N", "x, min N", "x, max -N m, round floor"] {
    expect problems_in("[plc]\nX = {field.replace("N", "1")}").is_empty()
    expect problems_in("[plc]\nX = {field.replace("N", "{before},{after}")}").size == 1
  }
}

test "a starred name can't be a field's setting or its limit" {
  expect problems_in("[plc]\nX = {each("w.*.x in m", "y, min w.*.x", "y, max w.*.x")}")
    == ["2: `w.*.x` can only be a whole value of sum, min or max in a formula"]
}

expect problems_in("# nothing") == ["1: there are no controllers"]
expect problems_in("[a]\n[b]\nX = x") == ["1: a has no fields"]
