// Shows a log's stored names, which haven't been checked and may hold any bytes.
import printf

pub fn show(name: [u8]) -> Text {
  // A printable name is left as it is. Any other comes out in plain ASCII, and loses nothing.
  claim if is_printable(name) {
    result.bytes == name
  } else {
    unescaped(result.bytes) == name and every byte in result.bytes { 0x20 <= byte <= 0x7e }
  }

  printf.replace_control_chars(name.utf8_lossy())
}

// So two different names that aren't printable never look alike.
pub proof fn stay_apart(one: [u8], other: [u8]) {
  require not is_printable(one), not is_printable(other), one != other
  claim show(one) != show(other)
}

spec fn is_printable(name: [u8]) -> Bool {
  name.utf8() is some(text) and every char in text.chars { not char.is_unsafe_to_print() }
}

// The bytes that a text stands for, if each \x and two hex digits is one byte.
spec fn unescaped(text: [u8]) -> [u8] {
  last = text.last() else return []
  if text is [.., '\\', 'x', first, second]
      and first.to_digit(16) is some(high)
      and second.to_digit(16) is some(low) {
    return unescaped(text[..text.size - 4]) + [u8(16 * high + low)]
  }

  unescaped(text[..text.size - 1]) + [last]
}
