import ./plant

// Works out a formula that has no references, and gives its value in SI units and its kind.
fn outcome(text: Str, air: AirPressure? = none) -> Text {
  var input = scan.new(text)
  formula = read_formula(edit input) catch mistake { return mistake.message }
  expect input.is_at_end()
  value = formula.evaluate([], air) catch refusal { return refusal.message() }
  "{value.value.text()}, {value.kind.description()}"
}

test "operators have their usual precedence" {
  expect outcome("1 + 2 * 3") == "7, a plain number"
  expect outcome("(1 + 2) * +3") == "9, a plain number"
  expect outcome("10 - 4 - 3") == "3, a plain number"
  expect outcome("24 / 4 / 2") == "3, a plain number"
  expect outcome("-2^2") == "-4, a plain number"
  expect outcome("3 * 2 ^ -1 - -1") == "2.5, a plain number"
  expect outcome("min(3, 1, 2) + max(10, 30, 20)") == "31, a plain number"
}

test "a unit binds to its number" {
  expect outcome("3 m^2") == "3, an area"
  expect outcome("(3 m)^2") == "9, an area"
  expect outcome("3 m ^2").starts_with("this power is unclear")
  expect outcome("36 t/h / 2") == "5, a mass flow"
  expect outcome("36 t/h/2") == "5, a mass flow"
  expect outcome("120 kg / 2 min") == "1, a mass flow"
  expect outcome("900 kg/m3 * 9.8 m/s^2 * 10 m") == "88200, a pressure difference"
}

test "temperatures follow their own arithmetic" {
  expect outcome("-5 degC") == "268.15, a temperature"
  expect outcome("180 degC - 212 degF") == "80, a temperature difference"
  expect outcome("180 degC - 9 delta_degF") == "448.15, a temperature"
  expect outcome("20 degC + 2 degC/min * 1 h") == "413.15, a temperature"
  expect outcome("180 degC + 5 degC") == "can't add a temperature to a temperature"
  expect outcome("-(5 degC)").starts_with("can't multiply, divide or negate a temperature")
  expect outcome("max(1 K, 1 delta_K)").starts_with("can't compare a temperature with a temp")
}

test "gauge and absolute pressures meet only where there's an air pressure" {
  air = AirPressure { pascals: fraction.of(90_000) }
  expect outcome("5 barg + 1 bar") == "600000, a gauge pressure"
  expect outcome("5 barg - 1 bara", air) == "490000, a pressure difference"
  expect outcome("5 barg - 1 bara").ends_with("has no air_pressure")
  expect outcome("0 barg + 1.1 * (10 barg - 0 barg)", air) == "1190000, an absolute pressure"
}

test "sum adds up two or more values, as + does" {
  expect outcome("2 * sum(1, 2 * 3, min(4, sum(5, 6)))^2") == "242, a plain number"
  expect outcome("sum(36 t/h, 5 kg/s)") == "15, a mass flow"
  expect outcome("sum(5 delta_degC, 20 degC, 9 delta_degF)") == "303.15, a temperature"
  expect outcome("sum(20 degC, 5 degC)") == "can't add a temperature to a temperature"
  expect outcome("sum(1 barg, 2 barg)") == "can't add a gauge pressure to a gauge pressure"
  expect outcome("sum(1)") == "expected `,`, but found `)`"
  expect is_refused_for_a_comma("sum(1,500)")
}

test "references are listed in order, and take their values from the caller" {
  var input = scan.new("flow - wells.w1.flow")
  formula = read_formula(edit input)
  expect formula.references == [:single("flow"), :single("wells.w1.flow")]
  inputs: List<Values> = [[plain(5)], [plain(3)]]
  expect formula.evaluate(inputs, none) == quantity.plain(fraction.of(2))
}

test "broken formulas are refused" {
  expect outcome("1 +") == "expected a number, a setting or `(`, but found the end of the line"
  expect outcome("(1") == "expected `)`, but found the end of the line"
  expect outcome("min(1)") == "expected `,`, but found `)`"
  expect outcome("sqrt(4)") == "there's no function named `sqrt`, only sum, min and max"
  expect outcome("1 / (2 - 2)") == "division by zero"
  expect outcome("(".repeat(500)) == "the formula is nested too deeply"
}

test "a starred name is refused unless it's a whole value of sum, min or max" {
  for text in [
    "S", "1 + S", "(S)", "sum(2 * S)", "sum(S * 2)", "min(1, S + 1)", "max(-S)", "sum(+S)",
    "sum((S))", "sum(S^2)", "sum(S S)", "sum(S) - S",
  ] {
    expect outcome(text.replace("S", "w.*.x"))
      == "`w.*.x` can only be a whole value of sum, min or max in a formula"
  }
}

test "a starred name is a section, one star and a setting's name" {
  expect outcome("sum(*.x)") == "expected a number, a setting or `(`, but found `*.x)`"
  expect outcome("sum(w.*)") == "expected a name after the dot, but found `*)`"
  expect outcome("sum(w.*.*.x)") == "expected a setting's name after `*.`, but found `*.x)`"
  expect outcome("sum(w.*.x") == "expected `)`, but found the end of the line"
  for text in ["sum(w.*.v.*.x)", "sum(w.*.v.x)"] {
    expect outcome(text) == "a starred name has one `*`, just before the setting's name"
  }
}

test "only a starred name can be a function's one value" {
  expect outcome("{each("sum", "min", "max")}({each("x", "w.a.x", "sum(w.*.x)")})")
    == "expected `,`, but found `)`"
}

test "a long sum isn't deep" {
  expect outcome("0" + " + 1".repeat(50_000)) == "50000, a plain number"
}

// The arithmetic is proved, but reading a formula isn't. So this writes a tree with as few
// parentheses as it can, and expects what's read back to have the tree's own value.

type Small = Int where -3 <= it <= 3
type Name = a | b

type Tree =
  | tenths(u8)
  | meters(i8)
  | named(Name)
  | negation(Tree)
  | raised(Tree, Small)
  | pair(Tree, Operator, Tree)

fn Tree.tightness(self) -> Int {
  match self {
    :pair(_, :add | :subtract, _) => 0
    :pair(_, :multiply | :divide, _) => 1
    :negation(_) | :meters(_) => 2
    :raised(_, _) => 3
    :tenths(_) | :named(_) | :pair(_, :minimum | :maximum, _) => 4
  }
}

fn Tree.text(self, needed: Int = 0) -> Text {
  if @tightness() < needed { return "({@text()})" }
  match self {
    :tenths(count) => "{count / 10}.{count % 10}"
    :meters(count) => "{count} m"
    :named(name) => name.name
    :negation(inner) => "-{inner.text(3)}"
    :raised(base, exponent) => "{base.text(4)}^{exponent}"
    :pair(left, :add, right) => "{left.text()} + {right.text(1)}"
    :pair(left, :subtract, right) => "{left.text()} - {right.text(1)}"
    :pair(left, :multiply, right) => "{left.text(1)} * {right.text(2)}"
    :pair(left, :divide, right) => "{left.text(1)} / {right.text(2)}"
    :pair(left, :minimum, right) => "min({left.text()}, {right.text()})"
    :pair(left, :maximum, right) => "max({left.text()}, {right.text()})"
  }
}

fn plain(number: Int) -> Quantity { quantity.plain(fraction.of(number)) }

fn value_of(name: Str) -> Quantity {
  plain(if name == "a" { 7 } else { -11 })
}

fn values_of(reference: Reference) -> Values {
  :single(name) = reference else panic("no tree has a starred name")
  [value_of(name)]
}

fn Tree.value(self) -> Quantity fails quantity.Refusal {
  match self {
    :tenths(count) => plain(count).divided_by(plain(10))
    :meters(count) => Quantity { kind: :amount(kind.Dimension { m: 1 }), value: fraction.of(count) }
    :named(name) => value_of(name.name)
    :negation(inner) => inner.value().negated()
    :raised(base, exponent) => base.value().power(exponent)
    :pair(left, operator, right) => operator.apply(left.value(), right.value())
  }
}

fn expect_to_read_back(tree: Tree) {
  text = tree.text()
  var input = scan.new(text)
  formula = read_formula(edit input)
  expect input.is_at_end()
  inputs = formula.references.map(reference => values_of(reference))
  actual = some(formula.evaluate(inputs, none)) catch _ { none }
  expected = some(tree.value()) catch _ { none }
  expect (text, actual) == (text, expected)
}

test "any formula is read as it was meant" (tree: Tree) { expect_to_read_back(tree) }

test "each two operators group as they should, on either side" {
  (a, b, c) = (Tree.named(:a), Tree.negation(:raised(:named(:b), 2)), Tree.tenths(25))
  for first in Operator.all {
    for second in Operator.all {
      expect_to_read_back(:pair(:pair(a, first, b), second, c))
      expect_to_read_back(:pair(a, first, :pair(b, second, c)))
    }
  }
}

// Commas are checked once for a whole line of the settings.
fn problems_as_setting(text: Str) -> List<syntax.Problem> { plant.parse("x = {text}").1 }

fn is_refused_for_a_comma(text: Str) -> Bool {
  problems_as_setting(text) is [only] and only.message.contains("comma")
}

test "no number can be written with a comma, anywhere in a formula" (left: Tree, right: Tree) {
  for operator in Operator.all {
    text = Tree.pair(left, operator, right).text()
    for at, byte in text.bytes {
      if byte == '.' {
        expect is_refused_for_a_comma("{text[..at]},{text[at + 1..]}")
      }

      if byte.is_digit() {
        expect is_refused_for_a_comma("{text[..at + 1]},000{text[at + 1..]}")
      }
    }
  }
}

test "a comma is refused just if it has a digit directly on each side" {
  for text in ["min(1,2)", "min(1, 2,3)", "min(p1,2)", "min(3 m2,4 m2)", "min(1e1,5, 2)"] {
    expect is_refused_for_a_comma(text)
  }

  for text in [
    "min(1, 2)", "min(1 ,2)", "min(a,b)", "min(p1,p2)", "min(a,2)", "min(1,-2)", "min(1 m,2 m)",
  ] {
    expect problems_as_setting(text).is_empty()
  }
}

// What can stand on each side of a `/`.
table Operand | text: Str   | is_bare: Bool | is_ratio: Bool {
  whole       | "1"         | true          | false
  decimal     | "2.5"       | true          | false
  scientific  | "1e-3"      | true          | false
  negative    | "-3"        | true          | false
  percent     | "2 %"       | false         | true
  signed      | "-2 %"      | false         | true
  positive    | "+2 %"      | false         | true
  ppm         | "4 ppm"     | false         | true
  by_mass     | "2 mg/kg"   | false         | true
  canceled    | "2 m^2/m2"  | false         | true
  rate        | "2 %/s"     | false         | false
  area        | "3 m^2"     | false         | false
  name        | "w.x2"      | false         | false
  power       | "x^2"       | false         | false
  bare_power  | "3^2"       | false         | false
  enclosed    | "(1)"       | false         | false
  kept_apart  | "(2 %)"     | false         | false
  call        | "min(x, 2)" | false         | false
}

table Joint | text: Str {
  plus      | "+"
  times     | "*"
  over      | "/"
}

table Spacing | around: Str | before_unit: Str {
  tight       | ""          | ""
  usual       | " "         | " "
  loose       | " \t "      | "  "
}

fn expect_refused_just_if_unclear(first: Operand, rest: [(Joint, Operand)], spacing: Spacing) {
  var text = first.text.replace(" ", spacing.before_unit), last = first, is_unclear = false
  for (joint, operand) in rest {
    // Without a space, what follows a unit could be read as more of it.
    gap = if last.text.contains(" ") { " " } else { spacing.around }
    text.add("{gap}{joint.text}{spacing.around}{operand.text.replace(" ", spacing.before_unit)}")
    if last.is_bare and joint is :over and operand.is_ratio { is_unclear = true }
    last = operand
  }

  for whole in [text, "2 * ({text})", "max(x, {text})"] {
    var input = scan.new(whole)
    refusal = {
      _ = read_formula(edit input)
      ""
    } catch mistake {
      mistake.message
    }

    expect (whole, refusal.cut(';').0)
      == (whole, if is_unclear { "this fraction is unclear" } else { "" })
    expect is_unclear or input.is_at_end()
  }
}

test "a fraction before a unit with no dimension is refused anywhere, and nothing else is" (
  first: Operand,
  rest: List<(Joint, Operand)>,
  spacing: Spacing,
) {
  expect_refused_just_if_unclear(first, rest, spacing)
}

test "each operand meets each other across a `/`, whatever comes before them" {
  (left, spacing) = (each(Operand.all), each(Spacing.all))
  for right in Operand.all {
    expect_refused_just_if_unclear(left, [(:over, right)], spacing)
    for joint in Joint.all {
      expect_refused_just_if_unclear(:name, [(joint, left), (:over, right)], spacing)
    }
  }
}
