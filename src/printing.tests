import ./examples { rocks_header, small_holes, surveyed_holes }

test "a record that makes no sense is still written, and can't control the terminal" {
  rock = raw.Rock { from: 9, to: 2, name: concat(["a,\x1b", [0xff]]) }
  expect table_text([raw.Hole { ..small_holes()[0], rocks: [rock] }], :rocks)
    == rocks_header + "A1,0.009,0.002,\"a,\\x1B\\xFF\"\n"
}

// Parts of a stored name: whether each is printable, and how it's written in a name that isn't. No
// two of them join to make a character.
table Part  | bytes: [u8]  | is_printable: Bool | escaped: Str {
  digit     | "1"          | true               | "1"
  edges     | " ~"         | true               | " ~"
  marks     | `",`         | true               | `",`
  backslash | `\`          | true               | `\x5C`
  spelled   | `\xC4`       | true               | `\x5CxC4`
  accented  | "Ä"          | true               | `\xC3\x84`
  no_break  | "\u{a0}"     | true               | `\xC2\xA0`
  stand_in  | "\u{fffd}"   | true               | `\xEF\xBF\xBD`
  latin1    | [0xc4]       | false              | `\xC4`
  cut_off   | [0xe2, 0x82] | false              | `\xE2\x82`
  zero      | [0]          | false              | `\x00`
  breaks    | "\t\r\n"     | false              | `\x09\x0D\x0A`
  low       | [0x1f]       | false              | `\x1F`
  delete    | [0x7f]       | false              | `\x7F`
  next_line | "\u{85}"     | false              | `\xC2\x85`
  direction | "\u{202e}"   | false              | `\xE2\x80\xAE`
}

type Parts = List<Part> where it.size <= 5

test "every table writes a name as it is if it's printable, and escapes it if not" (parts: Parts) {
  name = parts.flat_map(part => copy part.bytes)
  expected = if parts.all(part => part.is_printable) {
    name.utf8_lossy()
  } else {
    parts.map(part => part.escaped).join("")
  }

  log = [raw.Hole { ..surveyed_holes()[0], name, rocks: [raw.Rock { from: 0, to: 1, name }] }]
  for table in Table.all {
    expect csv.rows(table_text(log, table), ',')[1][0] == expected
  }

  expect csv.rows(table_text(log, :rocks), ',')[1][3] == expected
}
