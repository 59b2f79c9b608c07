// How a number is written for a controller, for claims to use. It's never built.

// Whether a controller reads this text as `count`, with the point `places` digits from its end.
// There's a minus sign only below zero, a digit before any point, and no other leading zero.
pub spec fn reads_as(text: [u8], count: Int, places: Int) -> Bool {
  is_negative = text.first() == '-'
  unsigned = if is_negative { text[1..] } else { text }
  point = if places == 0 { unsigned.size } else { unsigned.size - places - 1 }
  if places < 0 or point < 1 { return false }
  digits = unsigned[..point] + unsigned[unsigned.size - places..]
  is_negative == (count < 0)
    and (places == 0 or unsigned[point] == '.')
    and (point == 1 or digits[0] != '0')
    and (every digit in digits { '0' <= digit <= '9' })
    and value_of_digits(digits, 10) == max(count, -count)
}

pub spec fn of(count: Int, places: Size) -> [u8] {
  opaque

  claim reads_as(result, count, places) by { padding_keeps_value(max(count, -count), places + 1) }

  digits = zero_padded(max(count, -count), places + 1)
  point = digits.size - places
  unsigned = if places == 0 { digits } else { digits[..point] + ['.'] + digits[point..] }
  if count < 0 { ['-'] + unsigned } else { unsigned }
}

proof fn padding_keeps_value(number: Int, width: Int) {
  require number >= 0

  spec digits = zero_padded(number, width)
  claim value_of_digits(digits, 10) == number
  claim every digit in digits { '0' <= digit <= '9' }
  claim digits.size <= max(width, 1) or digits[0] != '0'
}

pub proof fn digits_are_characters(digits: [u8]) {
  require every digit in digits { '0' <= digit <= '9' }
  claim digits.char_count() == digits.size

  if digits.size > 0 { digits_are_characters(digits[..digits.size - 1]) }
}
