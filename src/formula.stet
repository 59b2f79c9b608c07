// The right-hand side of a setting, such as `min(design_pressure - 2 bar, wells.w1.pressure)`.
part formula_meaning

import scan { Scanner }
import ./fraction { Fraction }
import ./kind { Exponent, Scale }
import ./meaning { Measure }
import ./ratio
import ./quantity { Quantity }
import ./syntax { Mistake, Reference }
import ./unit { AirPressure, Unit }
import ./unit_names

type Operator = add | subtract | multiply | divide | minimum | maximum

type Step =
  | literal(Fraction, Unit)
  | reference(Size)
  | total(Size, Operator)  // The sum, the least or the greatest of a starred reference's values.
  | negate
  | power(Exponent)
  | combine(Operator)

// The steps are in postfix order, so that a sum of any length is worked out without recursion.
pub type Formula {
  steps: List<Step> = [],
  pub readonly references: List<Reference> = [],
  pub readonly has_unit: Bool = false,  // Whether any of its numbers is written with one.
}

// The values of the settings that one reference stands for.
pub type Values = List<Quantity>

pub fn read_formula(edit input: Scanner) -> Formula {
  if has_comma_between_digits(input.rest) {
    fail Mistake {
      message: "a comma between two digits is unclear; write a decimal point, "
        + "leave out a thousands separator, or put a space after a comma between values",
    }
  }

  read_later_formula(edit input)
}

// Reads another formula on a line whose commas `read_formula` has already checked.
pub fn read_later_formula(edit input: Scanner) -> Formula {
  var formula = Formula {}
  formula.read_sum(edit input) catch TooDeep(_) {
    fail Mistake { message: "the formula is nested too deeply" }
  }

  formula
}

// In sum, min or max, a number such as 92,5 or 1,500 would otherwise be read as two values.
fn has_comma_between_digits(text: [u8]) -> Bool {
  for at in 1..text.size - 1 {
    if text[at] == ',' and text[at - 1].is_digit() and text[at + 1].is_digit() { return true }
  }

  false
}

fn Formula.read_sum(edit self, edit input: Scanner) {
  @read_product(edit input)
  while input.skip_to_token() is some('+' | '-') {
    operator: Operator = if input.next() == '+' { :add } else { :subtract }
    @read_product(edit input)
    @steps.push(:combine(operator))
  }
}

// A ratio is a number whose unit has no dimension, such as 2 % or 5 mg/kg.
type Factor = bare_number | ratio | other

fn Formula.read_product(edit self, edit input: Scanner) {
  var left = @read_factor(edit input)
  while input.skip_to_token() is some('*' | '/') {
    operator: Operator = if input.next() == '*' { :multiply } else { :divide }
    right = @read_factor(edit input)

    // Both ways to read 1/2 % give a plain number, so no later check would catch a mix-up.
    if left is :bare_number and operator is :divide and right is :ratio {
      fail Mistake {
        message: "this fraction is unclear; write a decimal, as in `0.5 %`, "
          + "or use parentheses, as in `(1/2) * 1 %` or `1 / (2 %)`",
      }
    }

    @steps.push(:combine(operator))
    left = right
  }
}

fn Formula.read_factor(edit self, edit input: Scanner) -> Factor {
  max_depth 200

  var factor = Factor.other
  is_negative = input.eat_token("-")
  if not is_negative { _ = input.eat_token("+") }
  if syntax.is_at_number(edit input) {
    number = syntax.read_number(edit input)
    if unit_names.is_at_unit(edit input) {
      // The sign belongs to the number, since -5 degC isn't the negation of a temperature.
      signed = if is_negative { number.negated() } else { number }
      return @read_unit_of(edit input, signed)
    }

    @steps.push(:literal(number, unit.no_unit()))
    factor = :bare_number
  } else if input.eat_token("(") {
    @read_sum(edit input)
    syntax.expect_token(edit input, ")")
  } else {
    @read_named(edit input)
  }

  if input.eat_token("^") {
    _ = input.skip_to_token()
    @steps.push(:power(syntax.read_exponent(edit input)))
    factor = :other
  }

  if is_negative { @steps.push(:negate) }
  factor
}

fn Formula.read_unit_of(edit self, edit input: Scanner, take number: Fraction) -> Factor {
  written = unit_names.read_unit(edit input)
  factor: Factor = if written.kind == kind.plain { :ratio } else { :other }
  @steps.push(:literal(number, written))
  @has_unit = true

  // 3 m^2 and (3 m)^2 have the same dimension, so no later check would catch a mix-up.
  if input.eat_token("^") {
    fail Mistake { message: "this power is unclear; write it as in `3 m^2` or `(3 m)^2`" }
  }

  factor
}

fn Formula.read_named(edit self, edit input: Scanner) {
  name = syntax.read_path(edit input, "a number, a setting or `(`")
  if not input.eat_token("(") {
    @steps.push(:reference(@references.size))
    @references.push(:single(name))
    return
  }

  operator: Operator = match name {
    "sum" => :add
    "min" => :minimum
    "max" => :maximum
    else => fail Mistake { message: "there's no function named `{name}`, only sum, min and max" }
  }

  if not @eat_starred(edit input, operator) {
    @read_sum(edit input)
    if input.skip_to_token() != ',' { fail syntax.expected(input, "`,`") }
  }

  while input.eat_token(",") {
    if not @eat_starred(edit input, operator) { @read_sum(edit input) }
    @steps.push(:combine(operator))
  }

  syntax.expect_token(edit input, ")")
}

// Reads a function's next value only if the whole of it is a starred name.
fn Formula.eat_starred(edit self, edit input: Scanner, operator: Operator) -> Bool {
  if not syntax.is_at_name(edit input) { return false }
  var ahead = input
  reference = syntax.read_reference(edit ahead, "a setting")
  if reference is :single(_) or ahead.skip_to_token() is not some(',' | ')') | none { return false }

  input = ahead
  @steps.push(:total(@references.size, operator))
  @references.push(reference)
  true
}

pub spec fn Formula.only_name(self) -> Str? {
  [:reference(index)] = @steps else return none
  if @references.get(index) is some(:single(name)) { name } else { none }
}

// Returns none unless the whole formula is one name.
pub fn Formula.lone_reference(self) -> Str? {
  claim result == @only_name()
  claim if result is not none { @steps.size == 1 }

  if @steps is [:reference(index)] and @references[index] is :single(name) { name } else { none }
}

pub spec fn Formula.has_gauge_number(self) -> Bool {
  any step in @steps {
    step is :literal(_, written) and written.kind == :reading(:gauge)
  }
}

pub fn Formula.needs_air(self) -> Bool {
  claim result == @has_gauge_number()

  @steps.any(step => step is :literal(_, written) and written.needs_air())
}

fn Operator.apply(self, left: Quantity, right: Quantity) -> Quantity {
  spec meant = @meaning(meaning.of(left), meaning.of(right))
  claim if succeeds { meant is some(measure) and measure.describes(result) }
  claim if fails refusal and refusal.is_for_sense() { meant is none }

  match self {
    :add => left.plus(right)
    :subtract => left.minus(right)
    :multiply => left.times(right)
    :divide => left.divided_by(right)
    :minimum => if left.is_below(right) { left } else { right }
    :maximum => if left.is_below(right) { right } else { left }
  }
}

fn Operator.apply_to_all(self, values: [Quantity]) -> Quantity {
  spec measures = measures_of(values)
  spec meant = @meaning_of_all(measures)
  claim if succeeds { meant is some(measure) and measure.describes(result) }
  claim if fails refusal and refusal.is_for_sense() { meant is none }

  var total = values[0]
  for at in 1..values.size {
    invariant @meaning_of_all(measures[..at]) is some(so_far) and so_far.describes(total)

    spec so_far = @meaning_of_all(measures[..at]) else measures[0]
    proof operators_agree(self, meaning.of(total), measures[at], so_far, measures[at])
    proof nonsense_lasts_in_total(self, measures, at + 1)
    total = @apply(total, values[at])
  }

  total
}

fn pop(edit stack: List<Quantity>) -> Quantity {
  stack.pop() else panic("the parser puts each step after its operands")
}

// Takes the step's operands off the stack, and returns its value.
fn Step.evaluate(
  self,
  edit stack: List<Quantity>,
  inputs: [Values],
  air: AirPressure?,
) -> Quantity {
  spec meant = @meaning((old stack).map(exact => meaning.of(exact)), inputs, air)
  claim if succeeds { agree(meaning.of(result), meant) }
  claim if succeeds { stack == (old stack)[..(old stack).size - @operand_count()] }
  claim if fails refusal and refusal.is_for_sense() { meant is none }

  match self {
    :literal(number, written) => written.in_air(air).quantity(number)
    :reference(index) => inputs[index][0]
    :total(index, operator) => operator.apply_to_all(inputs[index])
    :negate => pop(edit stack).negated()
    :power(exponent) => pop(edit stack).power(exponent)
    :combine(operator) => {
      right = pop(edit stack)
      operator.apply(pop(edit stack), right)
    }
  }
}

// `inputs` has the values of each of the formula's references, in order.
pub fn Formula.evaluate(self, inputs: [Values], air: AirPressure?) -> Quantity {
  require inputs.size == @references.size
  claim if succeeds {
    @meaning(inputs, air) is some(meant) and meant.describes(result)
  }

  claim if fails refusal and refusal.is_for_sense() { @meaning(inputs, air) is none }

  var stack = List<Quantity>()
  for done, step in @steps {
    invariant stack_after(@steps[..done], inputs, air) is some(meant)
      and meant.size == stack.size
      and every at in 0..stack.size { meant[at].describes(stack[at]) }

    spec meant = stack_after(@steps[..done], inputs, air) else []
    spec actual = stack.map(exact => meaning.of(exact))
    proof steps_agree(step, actual, meant, inputs, air)
    proof nonsense_lasts(@steps, done + 1, inputs, air)
    value = step.evaluate(edit stack, inputs, air)
    stack.push(value)
  }

  pop(edit stack)
}
