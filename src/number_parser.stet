// Reads a number in an adjustment or a condition. Both spell it the same way: in decimal with no
// leading zero, or in hex after 0x. Its sign, its range and the wording of a mistake are theirs.
part of parser

type BadNumber = not_digits | leading_zero

// A number that's too large for an Int comes back as the largest. That's out of an adjustment's
// range, and a field's value is so much smaller that it compares with the two alike.
fn parse_unsigned(text: Str) -> Int {
  is_hex = text.starts_with("0x")
  (digits, radix) = if is_hex { (text[2..], 16) } else { (text, 10) }
  if digits.is_empty() or digits.bytes.any(c => c.to_digit(radix) is none) {
    fail BadNumber.not_digits
  }

  if not is_hex and digits.size > 1 and digits[0] == '0' { fail BadNumber.leading_zero }
  digits.parse_digits(radix) else Int.max_value()
}
