// What follows `require` in the settings, such as `alarm + 0.2 bar <= trip < design`.
import scan { Scanner }
import ./formula { Formula, Values }
import ./quantity { Quantity }
import ./ratio { Ratio }
import ./syntax { Reference }
import ./unit { AirPressure }
import ./unit_names

// They're tried in this order, so `<=` has to come before `<`.
table Relation | symbol: Str {
  at_most      | "<="
  below        | "<"
  at_least     | ">="
  above        | ">"
  equal        | "=="
}

// Two neighboring formulas of a requirement.
pub type Comparison {
  left: Formula,
  relation: Relation,
  right: Formula,
  pub readonly written: Text,
}

spec fn Relation.is_true_of(self, left: Ratio, right: Ratio) -> Bool {
  (a, b) = (left.top * right.bottom, right.top * left.bottom)
  match self {
    :at_most => a <= b
    :below => a < b
    :at_least => a >= b
    :above => a > b
    :equal => a == b
  }
}

pub spec fn Comparison.names(self) -> [Reference] { @left.references + @right.references }

pub spec fn Comparison.has_gauge_number(self) -> Bool {
  @left.has_gauge_number() or @right.has_gauge_number()
}

// Whether both formulas make sense, are of one kind, and stand in the relation.
pub spec fn Comparison.is_true_of(self, inputs: [Values], air: AirPressure?) -> Bool {
  opaque

  inputs.size == @names().size
    and @left.meaning(inputs[..@left.references.size], air) is some(left)
    and @right.meaning(inputs[@left.references.size..], air) is some(right)
    and left.powers == right.powers
    and left.scale == right.scale
    and @relation.is_true_of(left.value, right.value)
}

pub fn read_comparisons(edit input: Scanner) -> List<Comparison> {
  var comparisons = List<Comparison>(), start = input.offset()
  var left = formula.read_formula(edit input)
  loop {
    relation = read_relation(edit input)
    next_start = input.offset()
    right = formula.read_formula(edit input)
    written = syntax.written_since(input, start)
    comparisons.push(Comparison { left, relation, right, written })
    if input.skip_to_token() is none { return comparisons }
    left = right
    start = next_start
  }
}

fn read_relation(edit input: Scanner) -> Relation {
  for relation in Relation.all {
    if input.eat_token(relation.symbol) { return relation }
  }

  fail syntax.expected(input, "`<`, `<=`, `>`, `>=` or `==`")
}

pub fn Comparison.references(self) -> List<Reference> {
  claim result == @names()

  @left.references + @right.references
}

pub fn Comparison.needs_air(self) -> Bool {
  claim result == @has_gauge_number()

  @left.needs_air() or @right.needs_air()
}

pub data Sides { left: Quantity, right: Quantity, is_true: Bool }

// `inputs` has the values of each of the comparison's references, in order.
pub fn Comparison.evaluate(self, inputs: [Values], air: AirPressure?) -> Sides {
  claim if succeeds { result.is_true == @is_true_of(inputs, air) }

  left = @left.evaluate(inputs[..@left.references.size], air)
  right = @right.evaluate(inputs[@left.references.size..], air)
  is_true = @relation.test(left, right)
  proof if @left.meaning(inputs[..@left.references.size], air) is some(meant_left)
      and @right.meaning(inputs[@left.references.size..], air) is some(meant_right) {
    ratio.same_answers(left.ratio(), right.ratio(), meant_left.value, meant_right.value)
    ratio.same_answers(right.ratio(), left.ratio(), meant_right.value, meant_left.value)
  }

  Sides { left, right, is_true }
}

fn Relation.test(self, left: Quantity, right: Quantity) -> Bool {
  (is_below, is_above) = (left.is_below(right), right.is_below(left))
  match self {
    :at_most => not is_above
    :below => is_below
    :at_least => not is_below
    :above => is_above
    :equal => not is_below and not is_above
  }
}

// Shows both values, with enough digits to tell them apart.
pub fn Sides.text(self) -> Text {
  var places: Size = 6
  loop {
    (left, right) = (unit_names.show(@left, places), unit_names.show(@right, places))
    if left != right or @left == @right { return "its sides are {left} and {right}" }
    places *= 2
  }
}
