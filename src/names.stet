// Shows a log's stored names, which haven't been checked and may hold any bytes.

// A name that isn't printable text has its odd bytes and its backslashes spelled out, as in \xC41.
pub fn show(name: [u8]) -> Text {
  // A printable name is left as it is. Any other comes out in plain ASCII, and loses nothing.
  claim if is_printable(name) {
    result.bytes == name
  } else {
    unescaped(result.bytes) == name and every byte in result.bytes { 0x20 <= byte <= 0x7e }
  }

  if name.utf8() is some(text) and not text.chars.any(char => char.is_unsafe_to_print()) {
    return text
  }

  var shown = ""
  for at, byte in name {
    invariant unescaped(shown.bytes) == name[..at]
    invariant every each in shown.bytes { 0x20 <= each <= 0x7e }

    // No escape is left half written, for the next bytes to finish.
    invariant every i in max(shown.size - 3, 0)..shown.size { shown.bytes[i] != '\\' }

    if byte is ' '..='~' and byte != '\\' {
      shown.push(byte)
    } else {
      spec before = shown.bytes
      shown.add("\\x{hex_digit(byte / 16)}{hex_digit(byte % 16)}")
      prove shown.bytes[..shown.size - 4] == before
      prove unescaped(shown.bytes) == unescaped(before) + [byte]
    }
  }

  shown
}

fn hex_digit(value: u8) -> Char { Char("0123456789ABCDEF"[Int(value)]) }

// So two different names that aren't printable never look alike.
pub proof fn stay_apart(one: [u8], other: [u8]) {
  require not is_printable(one), not is_printable(other), one != other
  claim show(one) != show(other)
}

spec fn is_printable(name: [u8]) -> Bool {
  name.utf8() is some(text) and every char in text.chars { not char.is_unsafe_to_print() }
}

// The bytes that a text stands for, if each \x and two hex digits is one byte.
spec fn unescaped(text: [u8]) -> [u8] {
  last = text.last() else return []
  if text is [.., '\\', 'x', first, second]
      and first.to_digit(16) is some(high)
      and second.to_digit(16) is some(low) {
    return unescaped(text[..text.size - 4]) + [u8(16 * high + low)]
  }

  unescaped(text[..text.size - 1]) + [last]
}
