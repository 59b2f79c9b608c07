import ./plant

fn comparisons_in(text: Str) -> List<Comparison> {
  var input = scan.new(text)
  read_comparisons(edit input)
}

fn sides_of(text: Str) -> Sides { comparisons_in(text)[0].evaluate([], none) }

fn refusal(text: Str) -> Text {
  _ = sides_of(text) catch failure {
    return match failure {
      syntax.Mistake(mistake) => mistake.message
      quantity.Refusal(refused) => refused.message()
    }
  }

  "accepted"
}

test "each neighboring pair is one comparison" {
  comparisons = comparisons_in(" a +\t0.2 bar  <= min(w.b, a)<c == 3 m ")
  expect comparisons.map(each => each.written)
    == ["a + 0.2 bar <= min(w.b, a)", "min(w.b, a)<c", "c == 3 m"]
  (a, b, c) = (Reference.single("a"), Reference.single("w.b"), Reference.single("c"))
  expect comparisons.map(each => each.references()) == [[a, b, a], [b, a, c], [c]]
}

test "each relation is exact, just below a tie, on it and just above it" {
  for (symbol, answers) in [
    ("<", [true, false, false]),
    ("<=", [true, true, false]),
    ("==", [false, true, false]),
    (">=", [false, true, true]),
    (">", [false, false, true]),
  ] {
    for at, change in ["-1e-40", "0", "1e-40"] {
      expect sides_of("212 degF + {change} delta_K {symbol} 100 degC").is_true == answers[at]
    }
  }
}

test "a comparison accepts the kinds that min accepts together" {
  units = ["", "%", "degC", "delta_degC", "K", "bar", "barg", "psig", "bara", "m"]
  for left in units {
    for right in units {
      expect refusal("1 {left} < 2 {right}") == refusal("min(1 {left}, 2 {right}) == 1 {left}")
    }
  }

  expect sides_of("100 > 100 %").is_true and sides_of("1 == 100 %").is_true
}

test "a requirement needs a relation between each two formulas" {
  wanted = "expected `<`, `<=`, `>`, `>=` or `==`, but found"
  expect refusal("a") == "{wanted} the end of the line"
  expect refusal("a = b") == "{wanted} `= b`"
  expect refusal("a < b != c") == "{wanted} `!= c`"
  for text in ["", "a <", "a < = b", "a <> b", "a === b", "a < b <"] {
    expect refusal(text).starts_with("expected a number, a setting or `(`")
  }
}

test "a comma between digits is refused in any of the formulas" {
  text = each("min(1,5) < 2 < 3", "0 < min(1,5) < 3", "0 < 1 < min(2,5)")
  (_, problems) = plant.parse("require {text}")
  expect problems is [only] and only.message.starts_with("a comma between two digits")
}

test "sides that differ are never shown alike" {
  expect sides_of("1 m / 3 < 1 m / 3").text() == "its sides are 0.333333... m and 0.333333... m"
  expect sides_of("1 m / 3 < 0.33333333 m").text()
    == "its sides are 0.333333333333... m and 0.33333333 m"
}
