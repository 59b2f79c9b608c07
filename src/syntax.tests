fn number(text: Str) -> Text {
  var input = scan.new(text)
  value = read_number(edit input) catch problem { return problem.message }
  value.text() + input.rest
}

test "numbers are read exactly" {
  expect number("12.50 bar") == "12.5 bar"
  expect number("2.5e-3") == "0.0025"
  expect number("1E+3m") == "1000m"
}

test "a broken or enormous number is refused" {
  expect number("1.") == "expected a digit after the point, but found the end of the line"
  expect number(".5") == "expected a number, but found `.5`"
  expect number("1e x") == "expected a power of ten, but found `x`"
  for text in ["1e999999999", "1e99999999999999999999", "0.5e-9223372036854775808"] {
    expect number(text) == "the exact value has more than 5,000 digits"
  }
}

type Power = Int where -12 <= it <= 12

test "a number is its digits, moved by its point and its exponent" (
  whole: u16,
  decimals: u8,
  power: Power,
) {
  text = "{whole}.{Int(decimals).zero_pad(3)}e{power}"
  var input = scan.new(text)
  top = fraction.of(1000 * Int(whole) + decimals).times(fraction.of(Int(10).pow(max(power, 0))))
  expect top.divided_by(fraction.of(1000 * Int(10).pow(max(-power, 0)))) == read_number(edit input)
}

test "the longest number is read whole, and a longer one is refused" {
  expect number("9".repeat(5000)) == "9".repeat(5000)
  expect number("9".repeat(5001)) == "the exact value has more than 5,000 digits"
}

// LF, and every other character after which Unicode requires a new line (UAX #14: BK, CR and NL).
table Break | text: Str {
  lf        | "\n"
  vt        | "\u{b}"
  ff        | "\u{c}"
  cr        | "\r"
  nel       | "\u{85}"
  line      | "\u{2028}"
  paragraph | "\u{2029}"
}

type Piece = code | space | comment | end(Break)

// Returns the code that's read from each line, or none if a line is refused.
fn code_in(pieces: [Piece], spell: fn(Break) -> Break) -> List<Text>? {
  var text = "", found = List<Text>()
  for piece in pieces {
    text.add(match piece {
      :code => "x"
      :space => " "
      :comment => "#"
      :end(written) => spell(written).text
    })
  }

  problems = read_lines(text, :settings, (edit input, _) => {
    code = unicode.trim(input.rest)
    if not code.is_empty() { found.push(code) }
  })

  if problems.is_empty() { found } else { none }
}

fn expect_read_as_shown(pieces: [Piece]) {
  shown = code_in(pieces, _ => :lf)
  expect shown is not none
  if code_in(pieces, written => written) is some(code) { expect code == shown }
}

test "any file is read as the lines that it shows, or is refused" (pieces: List<Piece>) {
  expect_read_as_shown(pieces)
}

test "no line break hides code, or joins two lines of it" {
  expect_read_as_shown([each(Piece.code, Piece.comment), :end(each(Break.all)), :code])
}

test "a page break between lines is allowed" {
  pieces: List<Piece> = [:code, :comment, :end(:ff), :end(:lf), :end(:ff), :code]
  expect code_in(pieces, written => written) == ["x", "x"]
}
