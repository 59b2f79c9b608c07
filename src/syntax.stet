// The pieces of text that settings and templates have in common: lines, names and numbers.
import big { Integer }
import scan { Scanner }
import unicode
import ./fraction { Fraction }
import ./kind { Exponent }
import ./quantity { Refusal }

// What's wrong with one line.
pub data Mistake { message: Text }

pub type InputFile = settings | template

// A mistake, and where it is.
pub data Problem { file: InputFile, line: Int, message: Text }

// Passes on each line that has more than a comment, with its number, and collects their mistakes.
pub fn read_lines(
  text: Str,
  file: InputFile,
  read_line: fn(edit Scanner, Int) fails Mistake,
) -> List<Problem> {
  var problems = List<Problem>()
  for index, line in text.trim_prefix("\u{feff}").lines() {
    if looks_like_two_lines(line) {
      message = "this line has a line break that isn't LF or CR LF"
      problems.push(Problem { file, line: index + 1, message })
    }

    (code, _) = line.cut('#')
    if code.is_blank() { continue }
    var input = scan.new(code)
    read_line(edit input, index + 1) catch found {
      problems.push(Problem { file, line: index + 1, message: found.message })
    }
  }

  problems
}

// Terminals and some editors break a line at these characters. What follows one could then be part
// of a comment or a formula without looking it.
fn looks_like_two_lines(line: Str) -> Bool {
  unicode.trim(line).chars
    .any(c => c is '\u{b}' | '\u{c}' | '\r' | '\u{85}' | '\u{2028}' | '\u{2029}')
}

pub fn mistake(refusal: Refusal) -> Mistake { Mistake { message: refusal.message() } }

pub fn expected(input: Scanner, wanted: Str) -> Mistake {
  rest = input.rest.trim()
  found = if rest.is_empty() { "the end of the line" } else { "`{rest.first_bytes(40)}`" }
  Mistake { message: "expected {wanted}, but found {found}" }
}

pub fn expect_token(edit input: Scanner, token: Str) {
  if not input.eat_token(token) { fail expected(input, "`{token}`") }
}

pub fn expect_end(edit input: Scanner) {
  if input.skip_to_token() is not none { fail expected(input, "the end of the line") }
}

// Returns what has been read since `start`, to show in the review.
pub fn written_since(input: Scanner, start: Size) -> Text {
  input.text_since(start).words().list().join(" ")
}

const digits = ascii_set("0123456789")

pub fn is_at_number(edit input: Scanner) -> Bool { input.skip_to_token() is some('0'..='9') }

// Reads a number such as 12, 0.5 or 2.5e-3, with no sign.
pub fn read_number(edit input: Scanner) -> Fraction {
  if not is_at_number(edit input) { fail expected(input, "a number") }
  var all_digits: Text = input.eat_while(digits), exponent = 0
  if input.eat(".") {
    decimals = input.eat_while(digits)
    if decimals.is_empty() { fail expected(input, "a digit after the point") }
    all_digits += decimals
    exponent = -decimals.size
  }

  if input.eat("e") or input.eat("E") {
    written = read_signed_digits(edit input, "a power of ten").to_int()
    exponent = written?.checked_add(exponent) else fail mistake(:too_many_digits)
  }

  whole = Integer.parse_decimal(all_digits, fraction.max_digits) else fail mistake(:too_many_digits)
  fraction.scientific(whole, exponent) else fail mistake(:too_many_digits)
}

fn read_signed_digits(edit input: Scanner, wanted: Str) -> Text {
  start = input.offset()
  _ = input.eat("-") or input.eat("+")
  if input.eat_while(digits).is_empty() { fail expected(input, wanted) }
  input.text_since(start)
}

// Reads what follows a ^.
pub fn read_exponent(edit input: Scanner) -> Exponent {
  if read_signed_digits(edit input, "a whole exponent").to_int() is some(number)
      and Exponent.of(number) is some(exponent)
      and input.peek_byte() != '.' {
    return exponent
  }

  fail Mistake { message: "an exponent has to be a whole number from -99 to 99" }
}

const name_letters = ascii_set_where(c => c is 'a'..='z' | 'A'..='Z' | '0'..='9' | '_')

pub fn is_at_name(edit input: Scanner) -> Bool {
  input.skip_to_token() is some('a'..='z' | 'A'..='Z' | '_')
}

pub fn read_name(edit input: Scanner, wanted: Str) -> Text {
  if not is_at_name(edit input) { fail expected(input, wanted) }
  input.eat_while(name_letters)
}

pub fn eat_keyword(edit input: Scanner, keyword: Str) -> Bool {
  input.eat_keyword(keyword, name_letters)
}

pub type Reference =
  | single(Text)                     // flow or wells.w1.flow
  | starred(path: Text, name: Text)  // wells.*.flow

// Returns none for a name with dots, which starts from the top.
pub fn Reference.plain_name(self) -> Str? {
  if self is :single(name) and not name.has('.') { name } else { none }
}

pub fn read_reference(edit input: Scanner, wanted: Str) -> Reference {
  var path = read_name(edit input, wanted)
  while input.eat(".") {
    if input.eat("*.") { return :starred(path, read_name_after_star(edit input)) }
    path += "." + read_name(edit input, "a name after the dot")
  }

  :single(path)
}

fn read_name_after_star(edit input: Scanner) -> Text {
  name = read_name(edit input, "a setting's name after `*.`")
  if input.peek_byte() == '.' {
    fail Mistake { message: "a starred name has one `*`, just before the setting's name" }
  }

  name
}

// Reads names that are joined by dots, as in wells.north.w1.
pub fn read_path(edit input: Scanner, wanted: Str) -> Text {
  match read_reference(edit input, wanted) {
    :single(path) => path
    :starred(path, name) => fail Mistake {
      message: "`{path}.*.{name}` can only be a whole value of sum, min or max in a formula",
    }
  }
}
