// The meaning of a whole formula, which `Formula.evaluate` is proved to give.
part of formula

spec fn Operator.meaning(self, left: Measure, right: Measure) -> Measure? {
  match self {
    :add => left.plus(right)
    :subtract => left.minus(right)
    :multiply => left.times(right)
    :divide => left.divided_by(right)
    :minimum => left.lesser(right)
    :maximum => left.greater(right)
  }
}

spec fn measures_of(values: [Quantity]) -> [Measure] { values.map(exact => meaning.of(exact)) }

// Each value counts once, as if the operator were written between each two.
spec fn Operator.meaning_of_all(self, values: [Measure]) -> Measure? {
  claim if result is some(total) and (every each in values { each.value.bottom > 0 }) {
    total.value.bottom > 0
  }

  last = try values.last()
  if values.size == 1 { return last }
  @meaning(try @meaning_of_all(values[..values.size - 1]), last)
}

spec fn Step.operand_count(self) -> Int {
  match self {
    :literal(_, _) | :reference(_) | :total(_, _) => 0
    :negate | :power(_) => 1
    :combine(_) => 2
  }
}

spec fn Step.meaning(self, stack: [Measure], inputs: [Values], air: AirPressure?) -> Measure? {
  opaque

  claim if result is not none { @operand_count() <= stack.size }

  match self {
    :literal(number, written) => meaning.of_written(number, written, air)
    :reference(index) => meaning.of(try inputs.get(index)?.first())
    :total(index, operator) => operator.meaning_of_all(measures_of(try inputs.get(index)))
    :negate => stack.last()?.negated()
    :power(exponent) => stack.last()?.power(exponent)
    :combine(operator) => operator.meaning(try stack.get(stack.size - 2), try stack.last())
  }
}

// The values that these steps leave for later ones, or none if one of them makes no sense.
spec fn stack_after(steps: [Step], inputs: [Values], air: AirPressure?) -> List<Measure>? {
  step = steps.last() else return []
  stack = try stack_after(steps[..steps.size - 1], inputs, air)
  value = try step.meaning(stack, inputs, air)
  stack[..stack.size - step.operand_count()] + [value]
}

// Returns none if the formula makes no sense, as when it adds two temperatures or divides by zero.
pub spec fn Formula.meaning(self, inputs: [Values], air: AirPressure?) -> Measure? {
  stack_after(@steps, inputs, air)?.last()
}

proof fn nonsense_lasts(steps: [Step], count: Int, inputs: [Values], air: AirPressure?) {
  require 0 <= count <= steps.size
  claim if stack_after(steps[..count], inputs, air) is none {
    stack_after(steps, inputs, air) is none
  }

  if count < steps.size { nonsense_lasts(steps[..steps.size - 1], count, inputs, air) }
}

proof fn nonsense_lasts_in_total(operator: Operator, values: [Measure], count: Int) {
  require 1 <= count <= values.size
  claim if operator.meaning_of_all(values[..count]) is none {
    operator.meaning_of_all(values) is none
  }

  if count < values.size {
    nonsense_lasts_in_total(operator, values[..values.size - 1], count)
  }
}

// Whether these differ only in how far their fractions are reduced.
spec fn agree(first: Measure?, second: Measure?) -> Bool {
  (some(a), some(b)) = (first, second) else return first is none and second is none
  a.powers == b.powers and a.scale == b.scale and a.value.is_same(b.value)
}

proof fn operators_agree(
  operator: Operator,
  a: Measure,
  b: Measure,
  like_a: Measure,
  like_b: Measure,
) {
  require agree(a, like_a), agree(b, like_b)
  claim agree(operator.meaning(a, b), operator.meaning(like_a, like_b))

  ratio.same_answers(a.value, b.value, like_a.value, like_b.value)
  ratio.same_answers(a.value, b.value.negated(), like_a.value, like_b.value.negated())
  if b.value.top != 0 {
    ratio.same_answers(a.value, b.value.inverse(), like_a.value, like_b.value.inverse())
  }
}

proof fn steps_agree(
  step: Step,
  stack: [Measure],
  like: [Measure],
  inputs: [Values],
  air: AirPressure?,
) {
  require stack.size == like.size, every at in 0..stack.size { agree(stack[at], like[at]) }
  claim agree(step.meaning(stack, inputs, air), step.meaning(like, inputs, air))

  top = stack.size - 1
  if step is :power(exponent) and top >= 0 {
    ratio.same_powers(stack[top].value, like[top].value, exponent)
  }

  if step is :combine(operator) and top >= 1 {
    operators_agree(operator, stack[top - 1], stack[top], like[top - 1], like[top])
  }
}

// No answer depends on where a scale's zero is. If every temperature that a formula reads is
// shifted, an answer that's a temperature shifts as much, and any other answer stays as it was.
// That would be false if a temperature were ever taken for a difference, or the other way around.
// For gauge pressures, it says that no answer rests on a guess at the air pressure.
pub proof fn zero_does_not_matter(
  written: Formula,
  inputs: [Values],
  air: AirPressure?,
  scale: Scale,
  shift: Int,
) {
  claim shifted_stack_after(written.steps, inputs, air, scale, shift)?.last()
    == written.meaning(inputs, air)?.shifted(scale, shift)

  stack_shifts(written.steps, inputs, air, scale, shift)
}

// Works the steps out with each number and each input shifted.
spec fn shifted_stack_after(
  steps: [Step],
  inputs: [Values],
  air: AirPressure?,
  scale: Scale,
  shift: Int,
) -> List<Measure>? {
  step = steps.last() else return []
  stack = try shifted_stack_after(steps[..steps.size - 1], inputs, air, scale, shift)
  value = try step.shifted_meaning(stack, inputs, air, scale, shift)
  stack[..stack.size - step.operand_count()] + [value]
}

spec fn Step.shifted_meaning(
  self,
  stack: [Measure],
  inputs: [Values],
  air: AirPressure?,
  scale: Scale,
  shift: Int,
) -> Measure? {
  opaque

  claim if result is not none { @operand_count() <= stack.size }

  match self {
    :literal(_, _) | :reference(_) => @meaning(stack, inputs, air)?.shifted(scale, shift)
    :total(index, operator) => {
      values = measures_of(try inputs.get(index))
      operator.meaning_of_all(values.map(each => each.shifted(scale, shift)))
    }
    :negate | :power(_) | :combine(_) => @meaning(stack, inputs, air)
  }
}

proof fn operator_shifts(operator: Operator, a: Measure, b: Measure, scale: Scale, shift: Int) {
  claim operator.meaning(a.shifted(scale, shift), b.shifted(scale, shift))
    == operator.meaning(a, b)?.shifted(scale, shift)
}

proof fn total_shifts(operator: Operator, values: [Measure], scale: Scale, shift: Int) {
  spec shifted = values.map(each => each.shifted(scale, shift))
  claim operator.meaning_of_all(shifted) == operator.meaning_of_all(values)?.shifted(scale, shift)

  if values.size > 1 {
    earlier = values[..values.size - 1]
    total_shifts(operator, earlier, scale, shift)
    if operator.meaning_of_all(earlier) is some(so_far) {
      operator_shifts(operator, so_far, values[earlier.size], scale, shift)
    }
  }
}

proof fn step_shifts(
  step: Step,
  stack: [Measure],
  inputs: [Values],
  air: AirPressure?,
  scale: Scale,
  shift: Int,
) {
  spec shifted = stack.map(each => each.shifted(scale, shift))
  claim step.shifted_meaning(shifted, inputs, air, scale, shift)
    == step.meaning(stack, inputs, air)?.shifted(scale, shift)

  if step is :total(index, operator) and inputs.get(index) is some(values) {
    total_shifts(operator, measures_of(values), scale, shift)
  }

  if step is :combine(operator) and stack.size >= 2 {
    operator_shifts(operator, stack[stack.size - 2], stack[stack.size - 1], scale, shift)
  }
}

proof fn stack_shifts(
  steps: [Step],
  inputs: [Values],
  air: AirPressure?,
  scale: Scale,
  shift: Int,
) {
  claim shifted_stack_after(steps, inputs, air, scale, shift)
    == stack_after(steps, inputs, air)?.map(each => each.shifted(scale, shift))

  if steps.last() is some(step) {
    earlier = steps[..steps.size - 1]
    stack_shifts(earlier, inputs, air, scale, shift)
    if stack_after(earlier, inputs, air) is some(stack) {
      step_shifts(step, stack, inputs, air, scale, shift)
    }
  }
}
