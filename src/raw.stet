// A log's contents as they're stored, before any code or overlap is interpreted. The ranges here
// are just those of the fields in legacy/dcl.h. Lengths are in millimeters.

pub type U24 = Int where 0 <= it <= 0xff_ffff
pub type Name = List<u8> where it.size <= 255

pub data Hole {
  name: Name,
  collar: i32,  // The elevation at which the hole starts.
  dip: i16,     // In hundredths of a degree. Negative is downward.
  length: U24,
  rocks: List<Rock> = [],
  samples: List<Sample> = [],
  surveys: List<Survey> = [],
}

pub data Rock { from: U24, to: U24, name: Name }

pub data Sample {
  from: U24,
  to: U24,
  copper: i32,  // Parts per million, or a negative code.
  limit: U24,   // The detection limit in parts per million, or 0 if none was given.
  round: u16,   // Higher for a retest.
}

// The dip that was measured at one depth, in hundredths of a degree.
pub data Survey { depth: U24, dip: i16 }

// Why some bytes can't be read as a log.
pub table Damage | message: Str {
  not_a_log      | "this isn't a drilling log"
  bad_checksum   | "the log is damaged: its checksum is wrong"
  cut_short      | "the log is damaged: it ends too soon"
  extra_bytes    | "the log is damaged: there are bytes after its last hole"
}
