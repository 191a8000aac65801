// Tells a PPM from any other file.
import io

// The part of a header that a byte is in.
type Part = magic | space | comment | number

// This is none if the byte can't come next.
table part_after(part: Part, byte: u8) -> Part? {
  :comment          | '\n' or '\r'       => :space
  :comment          | _                  => :comment
  _                 | '#'                => :comment
  _                 | ' ' or '\t'..='\r' => :space
  :space or :number | '0'..='9'          => :number
  _                 | _                  => none
}

// Whether the file begins with P6 or P3 and then three decimal numbers, with white space or
// comments before each. A comment may be of any length, so this reads as far as it has to.
pub fn is_ppm(file: io.File) -> Bool {
  magic = file.read_exact(0, 2) else return false
  if magic != "P6".bytes and magic != "P3".bytes { return false }

  var at: Size = 2, part = Part.magic, numbers = 0
  while file.next_at(edit at) is some(chunk) {
    for byte in chunk {
      next = part_after(part, byte) else return false
      if next is :number and part is not :number { numbers += 1 }
      if numbers == 3 { return true }
      part = next
    }
  }

  false
}
