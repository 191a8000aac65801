// Page numbers as they're written, in a trace or in --lock.

// A page's number may be a kernel address.
pub type PageNumber = u64

// The largest page number, for messages.
pub const last: LogLine = "0xffffffffffffffff"

// A word is too large if it's written as a page number, but is above the last.
pub type Reading = number(PageNumber) | too_large | malformed

// Reads a word in decimal, or in hex after 0x or 0X.
pub fn parse(word: Str) -> Reading {
  (digits, radix) = digits_of(word)
  if digits.parse_digits_u64(radix) is some(number) { return :number(number) }
  is_number = not digits.is_empty() and digits.bytes.all(byte => byte.to_digit(radix) is not none)
  if is_number { :too_large } else { :malformed }
}

type Radix = Int where it == 10 or it == 16

fn digits_of(word: Str) -> (Str, Radix) {
  if (word.strip_prefix("0x") else word.strip_prefix("0X")) is some(digits) { return (digits, 16) }
  (word, 10)
}
