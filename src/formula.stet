// The right-hand side of a setting, such as `min(design_pressure - 2 bar, wells.w1.pressure)`.
part formula_meaning, formula_reading

import scan { Scanner }
import ./fraction { Fraction }
import ./kind { Exponent, Scale }
import ./meaning { Measure }
import ./ratio
import ./quantity { Quantity }
import ./syntax { Mistake, Reference }
import ./unit { AirPressure, Unit }
import ./unit_names

type Operator = add | subtract | multiply | divide | minimum | maximum

type Step =
  | literal(Fraction, Unit)
  | reference(Size)
  | total(Size, Operator)  // The sum, the least or the greatest of a starred reference's values.
  | negate
  | power(Exponent)
  | combine(Operator)

// The steps are in postfix order, so that a sum of any length is worked out without recursion.
pub type Formula {
  steps: List<Step> = [],
  pub readonly references: List<Reference> = [],
  pub readonly has_unit: Bool = false,  // Whether any of its numbers is written with one.
}

// The values of the settings that one reference stands for.
pub type Values = List<Quantity>

pub spec fn Formula.only_name(self) -> Str? {
  [:reference(index)] = @steps else return none
  if @references.get(index) is some(:single(name)) { name } else { none }
}

// Returns none unless the whole formula is one name.
pub fn Formula.lone_reference(self) -> Str? {
  claim result == @only_name()
  claim if result is not none { @steps.size == 1 }

  if @steps is [:reference(index)] and @references[index] is :single(name) { name } else { none }
}

pub spec fn Formula.has_gauge_number(self) -> Bool {
  any step in @steps {
    step is :literal(_, written) and written.kind == :reading(:gauge)
  }
}

pub fn Formula.needs_air(self) -> Bool {
  claim result == @has_gauge_number()

  @steps.any(step => step is :literal(_, written) and written.needs_air())
}

fn Operator.apply(self, left: Quantity, right: Quantity) -> Quantity {
  spec meant = @meaning(meaning.of(left), meaning.of(right))
  claim if succeeds { meant is some(measure) and measure.describes(result) }
  claim if fails refusal and refusal.is_for_sense() { meant is none }

  match self {
    :add => left.plus(right)
    :subtract => left.minus(right)
    :multiply => left.times(right)
    :divide => left.divided_by(right)
    :minimum => if left.is_below(right) { left } else { right }
    :maximum => if left.is_below(right) { right } else { left }
  }
}

fn Operator.apply_to_all(self, values: [Quantity]) -> Quantity {
  spec measures = measures_of(values)
  spec meant = @meaning_of_all(measures)
  claim if succeeds { meant is some(measure) and measure.describes(result) }
  claim if fails refusal and refusal.is_for_sense() { meant is none }

  var total = values[0]
  for at in 1..values.size {
    invariant @meaning_of_all(measures[..at]) is some(so_far) and so_far.describes(total)

    spec so_far = @meaning_of_all(measures[..at]) else measures[0]
    proof operators_agree(self, meaning.of(total), measures[at], so_far, measures[at])
    proof nonsense_lasts_in_total(self, measures, at + 1)
    total = @apply(total, values[at])
  }

  total
}

fn pop(edit stack: List<Quantity>) -> Quantity {
  stack.pop() else panic("the parser puts each step after its operands")
}

// Takes the step's operands off the stack, and returns its value.
fn Step.evaluate(
  self,
  edit stack: List<Quantity>,
  inputs: [Values],
  air: AirPressure?,
) -> Quantity {
  spec meant = @meaning((old stack).map(exact => meaning.of(exact)), inputs, air)
  claim if succeeds { agree(meaning.of(result), meant) }
  claim if succeeds { stack == (old stack)[..(old stack).size - @operand_count()] }
  claim if fails refusal and refusal.is_for_sense() { meant is none }

  match self {
    :literal(number, written) => written.in_air(air).quantity(number)
    :reference(index) => inputs[index][0]
    :total(index, operator) => operator.apply_to_all(inputs[index])
    :negate => pop(edit stack).negated()
    :power(exponent) => pop(edit stack).power(exponent)
    :combine(operator) => {
      right = pop(edit stack)
      operator.apply(pop(edit stack), right)
    }
  }
}

// `inputs` has the values of each of the formula's references, in order.
pub fn Formula.evaluate(self, inputs: [Values], air: AirPressure?) -> Quantity {
  require inputs.size == @references.size
  claim if succeeds {
    @meaning(inputs, air) is some(meant) and meant.describes(result)
  }

  claim if fails refusal and refusal.is_for_sense() { @meaning(inputs, air) is none }

  var stack = List<Quantity>()
  for done, step in @steps {
    invariant stack_after(@steps[..done], inputs, air) is some(meant)
      and meant.size == stack.size
      and every at in 0..stack.size { meant[at].describes(stack[at]) }

    spec meant = stack_after(@steps[..done], inputs, air) else []
    spec actual = stack.map(exact => meaning.of(exact))
    proof steps_agree(step, actual, meant, inputs, air)
    proof nonsense_lasts(@steps, done + 1, inputs, air)
    value = step.evaluate(edit stack, inputs, air)
    stack.push(value)
  }

  pop(edit stack)
}
