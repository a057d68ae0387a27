import ./examples { small_holes }

const holes_header = "hole,collar_m,dip_deg,length_m\n"
const samples_header = "hole,from_m,to_m,cu_ppm,limit_ppm,round\n"

fn draft_of(hole_rows: Str) -> Draft {
  var draft = Draft()
  draft.add_holes(holes_header + hole_rows)
  draft
}

test "rows become the records of a log" {
  var draft = draft_of("A1,-0.002,-90,197.121\n")
  draft.add_rocks("\u{feff}Rock, Hole,notes,from_m,to_m\r\nAND, A1 ,\"grey, hard\",0.001,0.512\r\n")
  draft.add_samples(samples_header + "A1,0.005,65.536,-3,10,258\n")
  expect draft.finish() == small_holes()
}

fn complaint_about_holes(rows: Str) -> Text {
  _ = draft_of(rows) catch e { return e.message }
  "accepted"
}

fn complaint_about_samples(table: Str) -> Text {
  var draft = draft_of("A,100,-60,10\n")
  draft.add_samples(table) catch e { return e.message }
  "accepted"
}

fn complaint_about_sample(row: Str) -> Text { complaint_about_samples(samples_header + row) }

expect complaint_about_holes("A,-2147483.648,90,16777.215") == "accepted"
expect complaint_about_holes("A,0,0,1\nA,0,0,1") == "line 3: an earlier hole has the same name"
expect complaint_about_holes("A,0,-600,1") == "line 2: the dip has to be from -90 to 90 degrees"
expect complaint_about_holes("{"A".repeat(256)},0,0,1") == "line 2: a name has to fit in 255 bytes"
expect complaint_about_holes("A,0,0,16777.216") == "length_m: must be 0 to 16777.215, on line 2"

expect complaint_about_samples("") == "there's no column named hole"

expect complaint_about_samples("hole,from_m,to_m,cu_ppm,limit_ppm")
  == "there's no column named round"

expect complaint_about_sample("B,0,1,5,,1") == "line 2: the table of holes has no hole by that name"

expect complaint_about_sample("A,0,10.001,5,,1")
  == "line 2: the interval goes past the end of the hole"

expect complaint_about_sample("A,0,1")
  == "a row has a different number of cells than the header, on line 2"

// A blank isn't taken for zero copper, and neither a depth nor a grade is rounded.
expect complaint_about_sample("A,0,1,,,1")
  == "cu_ppm: is empty, but must be a whole number, on line 2"

expect complaint_about_sample("A,0,1,0.45,,1") == "cu_ppm: must be a whole number, on line 2"

expect complaint_about_sample("A,0,1.0005,5,,1")
  == "to_m: must be a number with at most 3 decimal places, on line 2"

test "a record that makes no sense is still written, and can't control the terminal" {
  rock = raw.Rock { from: 9, to: 2, name: concat(["a,\x1b", [0xff]]) }
  expect write([raw.Hole { ..small_holes()[0], rocks: [rock] }], :rocks)
    == "hole,from_m,to_m,rock\nA1,0.009,0.002,\"a,\u{fffd}\u{fffd}\"\n"
}
