// Drill holes that make sense: every interval and survey lies within its hole, and every code is
// known. Lengths are in millimeters.
import ./raw

pub const pure_copper = 1_000_000  // In parts per million.

pub type Depth = raw.U24
pub type Dip = Int where -9000 <= it <= 9000  // In hundredths of a degree. Negative is downward.
pub type Ppm = Int where 0 <= it <= pure_copper
pub type DetectionLimit = Int where 1 <= it <= pure_copper

pub type Copper = measured(Ppm) | below_limit(DetectionLimit) | lost | untested

pub data Rock { from: Depth, to: Depth, name: Text }
pub data Sample { from: Depth, to: Depth, copper: Copper, round: u16 }
pub data Survey { depth: Depth, dip: Dip }

pub type Hole {
  pub readonly name: Text,
  pub readonly collar: i32,
  pub readonly dip: Dip,
  pub readonly length: Depth,
  pub readonly rocks: List<Rock> = [],
  pub readonly samples: List<Sample> = [],
  pub readonly surveys: List<Survey> = [],
}
  claim @length > 0
  claim every rock in @rocks { rock.from < rock.to <= @length }
  claim every sample in @samples { sample.from < sample.to <= @length }
  claim every survey in @surveys { survey.depth <= @length }

pub table Problem | message: Str {
  bad_name        | "a name has to be UTF-8 text, not blank and without control characters"
  repeated_name   | "an earlier hole has the same name"
  bad_dip         | "the dip has to be from -90 to 90 degrees"
  no_length       | "the hole has no length"
  backward        | "the interval has to end deeper than it starts"
  past_the_end    | "the interval goes past the end of the hole"
  deep_survey     | "the survey is past the end of the hole"
  unknown_code    | "the only codes are -1 (lost), -2 (untested) and -3 (below the limit)"
  too_much_copper | "the copper or its detection limit is over 1,000,000 ppm"
  no_limit        | "a sample with the code -3 needs a detection limit"
}

// Returns a hole with no intervals or surveys yet.
pub fn Hole.start(stored: raw.Hole) -> Hole {
  claim succeeds == is_valid_head(stored)
  claim if succeeds {
    has_head(result, stored)
      and result.rocks == []
      and result.samples == []
      and result.surveys == []
  }

  name = check_name(stored.name)
  dip = Dip.of(stored.dip) else fail Problem.bad_dip
  if stored.length == 0 { fail Problem.no_length }
  Hole { name, collar: stored.collar, dip, length: stored.length }
}

fn Hole.add_rock(edit self, stored: raw.Rock) {
  claim succeeds == is_valid_rock(stored, @length)

  @rocks.push(check_rock(stored, @length))
}

fn Hole.add_sample(edit self, stored: raw.Sample) {
  claim succeeds == is_valid_sample(stored, @length)

  @samples.push(check_sample(stored, @length))
}

fn Hole.add_survey(edit self, stored: raw.Survey) {
  claim succeeds == is_valid_survey(stored, @length)

  @surveys.push(check_survey(stored, @length))
}

// These three check one record of a hole that has this length, and return what it means.
pub fn check_rock(stored: raw.Rock, length: Depth) -> Rock {
  claim succeeds == is_valid_rock(stored, length)

  check_interval(stored.from, stored.to, length)
  Rock { from: stored.from, to: stored.to, name: check_name(stored.name) }
}

pub fn check_sample(stored: raw.Sample, length: Depth) -> Sample {
  claim succeeds == is_valid_sample(stored, length)

  check_interval(stored.from, stored.to, length)
  Sample { from: stored.from, to: stored.to, copper: copper_of(stored), round: stored.round }
}

pub fn check_survey(stored: raw.Survey, length: Depth) -> Survey {
  claim succeeds == is_valid_survey(stored, length)

  if stored.depth > length { fail Problem.deep_survey }
  dip = Dip.of(stored.dip) else fail Problem.bad_dip
  Survey { depth: stored.depth, dip }
}

fn check_name(bytes: [u8]) -> Text {
  claim succeeds == is_valid_name(bytes)
  claim if succeeds { result.bytes == bytes }

  name = bytes.utf8() else fail Problem.bad_name
  if name.is_blank() or name.chars.any(char => char.is_unsafe_to_print()) { fail Problem.bad_name }
  name
}

fn check_interval(from: Depth, to: Depth, length: Depth) {
  if from >= to { fail Problem.backward }
  if to > length { fail Problem.past_the_end }
}

fn copper_of(stored: raw.Sample) -> Copper {
  // No code is ever taken for a measurement, and no measurement is changed.
  claim if succeeds and result is :measured(ppm) { ppm == stored.copper and stored.copper >= 0 }
  claim if succeeds and result is :below_limit(ppm) { stored.copper == -3 and ppm == stored.limit }
  claim if succeeds { (result is :lost) == (stored.copper == -1) }
  claim if succeeds { (result is :untested) == (stored.copper == -2) }

  if stored.limit > pure_copper { fail Problem.too_much_copper }
  match stored.copper {
    -1 => :lost
    -2 => :untested
    -3 => :below_limit(DetectionLimit.of(stored.limit) else fail Problem.no_limit)
    code if code < 0 => fail Problem.unknown_code
    ppm => :measured(Ppm.of(ppm) else fail Problem.too_much_copper)
  }
}

// A record of a log that makes no sense. `place` is as in "hole 2 (DDH-7), sample 14".
pub data BadRecord { place: Text, problem: Problem }

pub fn check_all(log: [raw.Hole]) -> List<Hole> {
  // A log is accepted exactly if every record in it makes sense.
  claim succeeds == is_valid_log(log)

  // Every hole, rock, sample and survey is carried over unchanged and in order, and none is added.
  claim if succeeds { carries_all(result, log) }

  var holes = List<Hole>(), names = Set<Text>()
  for index, stored in log {
    invariant is_valid_log(log[..index]) and carries_all(holes, log[..index])
    invariant every name: Text {
      names.has(name) == any done in holes { done.name == name }
    }

    place = "hole {index + 1} ({stored.name.utf8_lossy()})"
    var hole = Hole.start(stored) catch problem { fail BadRecord { place, problem } }
    if names.has(hole.name) { fail BadRecord { place, problem: :repeated_name } }
    names.add(hole.name)

    for at, rock in stored.rocks {
      invariant has_head(hole, stored) and hole.samples == [] and hole.surveys == []

      // The rocks so far have been carried over, and were valid.
      invariant carries_rocks(hole.rocks, stored.rocks[..at])
      invariant every done in stored.rocks[..at] { is_valid_rock(done, stored.length) }

      hole.add_rock(rock) catch problem {
        fail BadRecord { place: "{place}, rock {at + 1}", problem }
      }
    }

    for at, sample in stored.samples {
      invariant has_head(hole, stored) and carries_rocks(hole.rocks, stored.rocks)
      invariant carries_samples(hole.samples, stored.samples[..at]) and hole.surveys == []
      invariant every done in stored.samples[..at] { is_valid_sample(done, stored.length) }

      hole.add_sample(sample) catch problem {
        fail BadRecord { place: "{place}, sample {at + 1}", problem }
      }
    }

    for at, survey in stored.surveys {
      invariant has_head(hole, stored) and carries_rocks(hole.rocks, stored.rocks)
      invariant carries_samples(hole.samples, stored.samples)
      invariant carries_surveys(hole.surveys, stored.surveys[..at])
      invariant every done in stored.surveys[..at] { is_valid_survey(done, stored.length) }

      hole.add_survey(survey) catch problem {
        fail BadRecord { place: "{place}, survey {at + 1}", problem }
      }
    }

    holes.push(hole)
  }

  holes
}

// The rest of this file states the rules. Their numbers are written out, and not taken from above.

pub spec fn is_valid_log(log: [raw.Hole]) -> Bool {
  (every hole in log { is_valid_hole(hole) }) and every at in 0..log.size {
    every earlier in 0..at { log[earlier].name != log[at].name }
  }
}

pub spec fn is_valid_hole(hole: raw.Hole) -> Bool {
  is_valid_head(hole)
    and (every rock in hole.rocks { is_valid_rock(rock, hole.length) })
    and (every sample in hole.samples { is_valid_sample(sample, hole.length) })
    and every survey in hole.surveys { is_valid_survey(survey, hole.length) }
}

// No dip is above 0, not even one that a survey replaces.
pub spec fn never_rises(hole: raw.Hole) -> Bool {
  hole.dip <= 0 and every survey in hole.surveys { survey.dip <= 0 }
}

spec fn is_valid_head(hole: raw.Hole) -> Bool {
  is_valid_name(hole.name) and -9000 <= hole.dip <= 9000 and hole.length > 0
}

spec fn is_valid_rock(rock: raw.Rock, length: Int) -> Bool {
  rock.from < rock.to <= length and is_valid_name(rock.name)
}

spec fn is_valid_sample(sample: raw.Sample, length: Int) -> Bool {
  sample.from < sample.to <= length
    and -3 <= sample.copper <= 1_000_000
    and sample.limit <= 1_000_000
    and (sample.copper != -3 or sample.limit > 0)
}

spec fn is_valid_survey(survey: raw.Survey, length: Int) -> Bool {
  survey.depth <= length and -9000 <= survey.dip <= 9000
}

spec fn is_valid_name(bytes: [u8]) -> Bool {
  bytes.utf8() is some(name)
    and not name.is_blank()
    and every char in name.chars { not char.is_unsafe_to_print() }
}

spec fn carries_all(holes: [Hole], log: [raw.Hole]) -> Bool {
  holes.size == log.size and every at, hole in holes {
    has_head(hole, log[at])
      and carries_rocks(hole.rocks, log[at].rocks)
      and carries_samples(hole.samples, log[at].samples)
      and carries_surveys(hole.surveys, log[at].surveys)
  }
}

spec fn has_head(hole: Hole, stored: raw.Hole) -> Bool {
  hole.name.bytes == stored.name
    and hole.collar == stored.collar
    and hole.dip == stored.dip
    and hole.length == stored.length
}

spec fn carries_rocks(rocks: [Rock], stored: [raw.Rock]) -> Bool {
  rocks.size == stored.size and every at, rock in rocks {
    rock.from == stored[at].from and rock.to == stored[at].to and rock.name.bytes == stored[at].name
  }
}

spec fn carries_samples(samples: [Sample], stored: [raw.Sample]) -> Bool {
  samples.size == stored.size and every at, sample in samples {
    sample.from == stored[at].from
      and sample.to == stored[at].to
      and sample.round == stored[at].round
      and is_copper_of(sample.copper, stored[at])
  }
}

spec fn carries_surveys(surveys: [Survey], stored: [raw.Survey]) -> Bool {
  surveys.size == stored.size and every at, survey in surveys {
    survey.depth == stored[at].depth and survey.dip == stored[at].dip
  }
}

spec fn is_copper_of(copper: Copper, stored: raw.Sample) -> Bool {
  match copper {
    :measured(ppm) => stored.copper == ppm
    :lost => stored.copper == -1
    :untested => stored.copper == -2
    :below_limit(limit) => stored.copper == -3 and stored.limit == limit
  }
}
