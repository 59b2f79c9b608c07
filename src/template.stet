// The template file: which settings each controller gets, in which units and within which limits.
import scan { Scanner }
import ./encoding { Decimals, Rounding }
import ./fraction { Fraction }
import ./syntax { Mistake, Problem }
import ./unit { Unit }
import ./unit_names

// A bare number limits the exported number itself. The others are converted to the field's unit.
pub type Bound = bare(Fraction) | measured(Fraction, Unit) | setting(Text)

pub data Limit { bound: Bound, written: Text }

pub data Field {
  name: Text,
  line: Int,
  reference: Text,
  unit: Unit,
  unit_text: Text,         // This is empty for a plain number.
  has_unit: Bool = false,  // A step alone, as in `in 0.1`, isn't one.
  decimals: Decimals? = none,
  rounding: Rounding? = none,
  minimum: Limit? = none,
  maximum: Limit? = none,
}

// The section or sections that a block is for.
pub type Target = top | section(Text) | each_child(Text)

pub data Block { name: Text, line: Int, target: Target, fields: Map<Text, Field> = Map() }

// The blocks leave out the lines that have problems.
pub fn parse(text: Str) -> (List<Block>, List<Problem>) {
  var blocks = List<Block>(), is_header_wrong = false
  problems = syntax.read_lines(text, :template, (edit input, line) => {
    if input.eat_token("[") {
      is_header_wrong = true
      blocks.push(read_header(edit input, line))
      is_header_wrong = false
    } else {
      field = read_field(edit input, line)
      if not is_header_wrong { add_field(edit blocks, field) }
    }
  })

  (blocks, if problems.is_empty() { find_gaps(blocks) } else { problems })
}

// An empty file is more likely cut short than meant, and exporting it would wipe the last export.
fn find_gaps(blocks: [Block]) -> List<Problem> {
  if blocks.is_empty() {
    return [Problem { file: :template, line: 1, message: "there are no controllers" }]
  }

  blocks.filter(block => block.fields.is_empty()).map(block => Problem {
    file: :template,
    line: block.line,
    message: "{block.name} has no fields",
  })
}

fn add_field(edit blocks: List<Block>, take field: Field) {
  edit block = blocks.last() else fail Mistake { message: "a field needs a [controller] above it" }
  if block.fields.get(field.name) is some(first) {
    fail Mistake { message: "{field.name} is already on line {first.line}" }
  }

  name = field.name
  block.fields[name] = field
}

fn read_header(edit input: Scanner, line: Int) -> Block {
  name = syntax.read_name(edit input, "a controller's name")
  target = if syntax.eat_keyword(edit input, "for") { read_target(edit input) } else { Target.top }
  syntax.expect_token(edit input, "]")
  syntax.expect_end(edit input)
  Block { name, line, target }
}

fn read_target(edit input: Scanner) -> Target {
  var path = syntax.read_name(edit input, "a section's name")
  while input.eat(".") {
    if input.eat("*") { return :each_child(path) }
    path += "." + syntax.read_name(edit input, "a name or `*` after the dot")
  }

  :section(path)
}

fn read_field(edit input: Scanner, line: Int) -> Field {
  name = syntax.read_name(edit input, "a field's name or a [controller]")
  syntax.expect_token(edit input, "=")
  reference = syntax.read_path(edit input, "a setting's name")
  var field = Field { name, line, reference, unit: unit.no_unit(), unit_text: "" }
  if syntax.eat_keyword(edit input, "in") {
    start = input.offset()
    field.read_stepped_unit(edit input)
    field.unit_text = syntax.written_since(input, start)
  }

  var seen = Set<Text>()
  while input.eat_token(",") {
    option = syntax.read_name(edit input, "round, decimals, min or max")
    if seen.has(option) { fail Mistake { message: "`{option}` is given twice" } }
    field.read_option(edit input, option)
    seen.add(option)
  }

  if input.skip_to_token() is not none { fail syntax.expected(input, "`,` or the end of the line") }
  field
}

// Reads a unit, which may have a step before it, as in `0.1 degC` for a count of tenths.
fn Field.read_stepped_unit(edit self, edit input: Scanner) {
  has_step = syntax.is_at_number(edit input)
  step = if has_step { syntax.read_number(edit input) } else { fraction.of(1) }
  if not step.is_positive() { fail Mistake { message: "a unit's step can't be 0" } }
  @has_unit = not has_step or unit_names.is_at_unit(edit input)
  base = if @has_unit { unit_names.read_unit(edit input) } else { unit.no_unit() }
  @unit = Unit { ..base, size: base.size.times(step) }
}

fn Field.read_option(edit self, edit input: Scanner, option: Str) {
  match option {
    "round" => @rounding = read_rounding(edit input)
    "decimals" => @decimals = read_decimals(edit input)
    "min" => @minimum = read_limit(edit input)
    "max" => @maximum = read_limit(edit input)
    else => fail Mistake { message: "expected round, decimals, min or max, but found `{option}`" }
  }
}

fn read_rounding(edit input: Scanner) -> Rounding {
  wanted = "a rounding ({Rounding.all.map(rounding => rounding.name).join(", ")})"
  start = input
  Rounding.from_name(syntax.read_name(edit input, wanted)) else fail syntax.expected(start, wanted)
}

fn read_decimals(edit input: Scanner) -> Decimals {
  if syntax.read_number(edit input).to_integer()?.to_int() is some(count)
      and Decimals.of(count) is some(decimals) {
    return decimals
  }

  fail Mistake {
    message: "decimals has to be a whole number up to {fraction.max_digits.with_commas()}",
  }
}

fn read_limit(edit input: Scanner) -> Limit {
  start = input.offset()
  bound = read_bound(edit input)
  Limit { bound, written: syntax.written_since(input, start) }
}

fn read_bound(edit input: Scanner) -> Bound {
  is_negative = input.eat_token("-")
  if not is_negative and not input.eat_token("+") and not syntax.is_at_number(edit input) {
    return :setting(syntax.read_path(edit input, "a number or a setting's name"))
  }

  magnitude = syntax.read_number(edit input)
  number = if is_negative { magnitude.negated() } else { magnitude }
  if not unit_names.is_at_unit(edit input) { return :bare(number) }
  :measured(number, unit_names.read_unit(edit input))
}
