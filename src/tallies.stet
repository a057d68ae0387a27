// Adds up core into a length-weighted grade, and the coverage behind it.
import ./holes { Copper, Depth, pure_copper }

// Lengths are in millimeters. `metal` is the sum of each length times its copper in halves of a
// ppm, so that half of a detection limit is exact. A log has under 2^32 holes of under 2^24 mm, so
// its lengths fit in a Size.
pub type Tally {
  pub readonly measured: Size = 0,
  pub readonly below_limit: Size = 0,
  pub readonly lost: Size = 0,
  pub readonly untested: Size = 0,
  pub readonly metal: i128 = 0,
}
  claim 0 <= @metal <= 2 * pure_copper * (@measured + @below_limit)

pub fn Tally.new() -> Tally { Tally {} }

pub fn Tally.tested(self) -> Int { @measured + @below_limit }

pub fn Tally.length(self) -> Int {
  claim result == @measured + @below_limit + @lost + @untested

  @tested() + @lost + @untested
}

// What a millimeter of core adds to `metal`.
pub spec fn half_ppm(copper: Copper) -> Int {
  match copper {
    :measured(ppm) => 2 * ppm
    :below_limit(limit) => limit
    :lost | :untested => 0
  }
}

pub fn Tally.plus(self, length: Depth, copper: Copper) -> Tally {
  claim result.measured == @measured + if copper is :measured(_) { length } else { 0 }
  claim result.below_limit == @below_limit + if copper is :below_limit(_) { length } else { 0 }
  claim result.lost == @lost + if copper is :lost { length } else { 0 }
  claim result.untested == @untested + if copper is :untested { length } else { 0 }
  claim result.metal == @metal + length * half_ppm(copper)

  match copper {
    :measured(ppm) => Tally {
      ..self,
      measured: @measured + length,
      metal: @metal + length * 2 * ppm,
    }
    :below_limit(limit) => Tally {
      ..self,
      below_limit: @below_limit + length,
      metal: @metal + length * limit,
    }
    :lost => Tally { ..self, lost: @lost + length }
    :untested => Tally { ..self, untested: @untested + length }
  }
}

// The mean over the tested core, to the nearest ppm. It's none if no core was tested.
pub fn Tally.grade(self) -> Int? {
  claim (result is none) == (@measured + @below_limit == 0)
  claim if result is some(ppm) {
    (2 * ppm - 1) * (@measured + @below_limit)
      <= @metal
      < (2 * ppm + 1) * (@measured + @below_limit)
  }

  if @tested() == 0 { return none }
  Int((@metal + @tested()) / (2 * @tested()))
}

// The share of the core that was tested, in thousandths. It's rounded down, so that it's only 1000
// if no core is missing.
pub fn Tally.coverage(self) -> Int {
  require @length() > 0
  claim result * @length() <= 1000 * (@measured + @below_limit) < (result + 1) * @length()
  claim (result == 1000) == (@lost + @untested == 0)

  Int(i128(@tested()) * 1000 / @length())
}

// Lost or untested core never counts as zero copper: no amount of it moves a grade, or makes one.
pub proof fn missing_core_leaves_the_grade_alone(tally: Tally, lost: Size, untested: Size) {
  claim Tally { ..tally, lost, untested }.grade() == tally.grade()
}
