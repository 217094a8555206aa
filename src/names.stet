// The names and texts that come in with requests.
import unicode

const code_chars = ascii_set("ABCDEFGHIJKLMNOPQRSTUVWXYZ0123456789-._")

// A code has one spelling, so that "b-1" or "B-1 " can't slip past a rule about "B-1". It can also
// be a path's segment.
pub type Code = Text
  where is_code(it),
    "must be 1 to 40 capitals, digits, '-', '.' or '_', and begin with a capital or a digit"

fn is_code(text: Str) -> Bool {
  1 <= text.size <= 40
    and text.bytes.all(byte => code_chars.has(byte))
    and (text[0].is_letter() or text[0].is_digit())
}

pub type OperatorCode = Code

// A name, a title or a reason.
pub type Line = Text
  where it.size <= 500 and not unicode.trim(it).is_empty(), "must be 1 to 500 bytes, and not blank"

test "a code has only one spelling" {
  expect is_code(each("7", "SB-72.001_A", "A".repeat(40)))
  expect not is_code(each("", "b-1", "B-1 ", "..", "A/B", "É", "A".repeat(41)))
}
