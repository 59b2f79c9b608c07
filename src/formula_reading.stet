// Reads a formula's text into its steps.
part of formula

pub fn read_formula(edit input: Scanner) -> Formula {
  var formula = Formula {}
  formula.read_sum(edit input) catch TooDeep(_) {
    fail Mistake { message: "the formula is nested too deeply" }
  }

  formula
}

fn Formula.read_sum(edit self, edit input: Scanner) {
  @read_product(edit input)
  while input.skip_to_token() is some('+' | '-') {
    operator: Operator = if input.next() == '+' { :add } else { :subtract }
    @read_product(edit input)
    @steps.push(:combine(operator))
  }
}

type Factor =
  | bare_number
  | dimensionless  // A number whose unit has no dimension, such as 2 % or 5 mg/kg.
  | other

fn Formula.read_product(edit self, edit input: Scanner) {
  var left = @read_factor(edit input)
  while input.skip_to_token() is some('*' | '/') {
    operator: Operator = if input.next() == '*' { :multiply } else { :divide }
    right = @read_factor(edit input)

    // Both ways to read 1/2 % give a plain number, so no later check would catch a mix-up.
    if left is :bare_number and operator is :divide and right is :dimensionless {
      fail Mistake {
        message: "this fraction is unclear; write a decimal, as in `0.5 %`, "
          + "or use parentheses, as in `(1/2) * 1 %` or `1 / (2 %)`",
      }
    }

    @steps.push(:combine(operator))
    left = right
  }
}

fn Formula.read_factor(edit self, edit input: Scanner) -> Factor {
  max_depth 200

  var factor = Factor.other
  is_negative = input.eat_token("-")
  if not is_negative { _ = input.eat_token("+") }
  if syntax.is_at_number(edit input) {
    number = syntax.read_number(edit input)
    if unit_names.is_at_unit(edit input) {
      // The sign belongs to the number, since -5 degC isn't the negation of a temperature.
      signed = if is_negative { number.negated() } else { number }
      return @read_unit_of(edit input, signed)
    }

    @steps.push(:literal(number, unit.no_unit()))
    factor = :bare_number
  } else if input.eat_token("(") {
    @read_sum(edit input)
    syntax.expect_token(edit input, ")")
  } else {
    @read_named(edit input)
  }

  if input.eat_token("^") {
    _ = input.skip_to_token()
    @steps.push(:power(syntax.read_exponent(edit input)))
    factor = :other
  }

  if is_negative { @steps.push(:negate) }
  factor
}

fn Formula.read_unit_of(edit self, edit input: Scanner, take number: Fraction) -> Factor {
  written = unit_names.read_unit(edit input)
  factor: Factor = if written.kind == kind.plain { :dimensionless } else { :other }
  @steps.push(:literal(number, written))
  @has_unit = true

  // 3 m^2 and (3 m)^2 have the same dimension, so no later check would catch a mix-up.
  if input.eat_token("^") {
    fail Mistake { message: "this power is unclear; write it as in `3 m^2` or `(3 m)^2`" }
  }

  factor
}

fn Formula.read_named(edit self, edit input: Scanner) {
  name = syntax.read_path(edit input, "a number, a setting or `(`")
  if not input.eat_token("(") {
    @steps.push(:reference(@references.size))
    @references.push(:single(name))
    return
  }

  operator: Operator = match name {
    "sum" => :add
    "min" => :minimum
    "max" => :maximum
    else => fail Mistake { message: "there's no function named `{name}`, only sum, min and max" }
  }

  if not @eat_starred(edit input, operator) {
    @read_sum(edit input)
    if input.skip_to_token() != ',' { fail syntax.expected(input, "`,`") }
  }

  while input.eat_token(",") {
    if not @eat_starred(edit input, operator) { @read_sum(edit input) }
    @steps.push(:combine(operator))
  }

  syntax.expect_token(edit input, ")")
}

// Reads a function's next value only if the whole of it is a starred name.
fn Formula.eat_starred(edit self, edit input: Scanner, operator: Operator) -> Bool {
  if not syntax.is_at_name(edit input) { return false }
  var ahead = input
  reference = syntax.read_reference(edit ahead, "a setting")
  if reference is :single(_) or ahead.skip_to_token() is not some(',' | ')') | none { return false }

  input = ahead
  @steps.push(:total(@references.size, operator))
  @references.push(reference)
  true
}
