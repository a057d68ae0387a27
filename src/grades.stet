// Adds up the pieces of every hole by the level that they lie in.
import ./courses
import ./holes { Copper, Depth, Hole }
import ./levels { Pit }
import ./pieces { Piece }
import ./tallies { Tally, half_ppm }

pub data Grouping { by_hole: Bool = false, by_rock: Bool = false }

// The core that one grade is for. `hole` is a position in the log. It and `rock` are none unless
// the grouping asks for them, and `rock` is also none where no rock was logged.
pub data Group { hole: Size?, floor: Int, rock: Text? }

pub fn by_level(log: [Hole], pit: Pit, grouping: Grouping) -> Map<Group, Tally> {
  // Every millimeter that was drilled is counted once.
  claim core_in(result) == log.sum(hole => hole.length)

  // Each figure of each group is the sum over just the millimeters that belong to that group.
  claim every cell: Cell {
    total(result, cell) == from_holes(log, log.size, pit, grouping, cell)
  }

  // No group is listed without core.
  claim all_have_core(result)

  var totals = Map<Group, Tally>()
  for at, hole in log {
    // The totals are those of the holes so far.
    invariant every cell: Cell {
      total(totals, cell) == from_holes(log, at, pit, grouping, cell)
    }

    add_hole(edit totals, hole, at, pit, grouping)
  }

  totals
}

fn add_hole(
  edit totals: Map<Group, Tally>,
  hole: Hole,
  hole_at: Size,
  pit: Pit,
  grouping: Grouping,
) {
  claim if all_have_core(old totals) { all_have_core(totals) }
  claim core_in(totals) == core_in(old totals) + hole.length
  claim every cell: Cell {
    total(totals, cell)
      == total(old totals, cell) + from_hole(hole, hole_at, hole.length, pit, grouping, cell)
  }

  cut = pieces.cut(hole, pit)
  spec var depth = 0
  for at, piece in cut {
    invariant depth == if at == 0 { 0 } else { cut[at - 1].to }
    invariant core_in(totals) == core_in(old totals) + depth
    invariant every cell: Cell {
      total(totals, cell)
        == total(old totals, cell) + from_hole(hole, hole_at, depth, pit, grouping, cell)
    }

    group = group_of(piece, hole, hole_at, grouping)
    proof piece_adds_its_millimeters(piece, piece.to, hole, hole_at, pit, grouping)
    add_core(edit totals, group, piece.to - piece.from, piece.copper)
    spec depth = piece.to
  }
}

fn group_of(piece: Piece, hole: Hole, hole_at: Size, grouping: Grouping) -> Group {
  Group {
    hole: if grouping.by_hole { hole_at } else { none },
    floor: piece.floor,
    rock: if grouping.by_rock and piece.rock is some(at) { hole.rocks[at].name } else { none },
  }
}

fn add_core(edit totals: Map<Group, Tally>, group: Group, length: Depth, copper: Copper) {
  claim if all_have_core(old totals) and length > 0 { all_have_core(totals) }
  claim core_in(totals) == core_in(old totals) + length
  claim every cell: Cell {
    total(totals, cell) == total(old totals, cell) + from_core(group, length, copper, cell)
  }

  edit tally = totals.get_or_insert(group, Tally())
  tally = tally.plus(length, copper)
}

// The rest of this file states the rules, one millimeter at a time.

spec fn core_of(tally: Tally) -> Int {
  tally.measured + tally.below_limit + tally.lost + tally.untested
}

spec fn core_in(totals: Map<Group, Tally>) -> Int { totals.values().sum(core_of) }

spec fn all_have_core(totals: Map<Group, Tally>) -> Bool {
  every _, tally in totals { core_of(tally) > 0 }
}

// One figure of one group's tally.
data Cell { group: Group, figure: Figure }
type Figure = measured | below_limit | lost | untested | metal

spec fn total(totals: Map<Group, Tally>, cell: Cell) -> Int {
  tally = totals.get(cell.group) else return 0
  match cell.figure {
    :measured => tally.measured
    :below_limit => tally.below_limit
    :lost => tally.lost
    :untested => tally.untested
    :metal => tally.metal
  }
}

// What the first `count` holes add to a cell.
spec fn from_holes(log: [Hole], count: Int, pit: Pit, grouping: Grouping, cell: Cell) -> Int {
  require 0 <= count <= log.size

  range_list(0, count).sum(at => from_hole(log[at], at, log[at].length, pit, grouping, cell))
}

// What a hole's millimeters add to a cell, from its collar down to `end`.
spec fn from_hole(
  hole: Hole,
  hole_at: Int,
  end: Int,
  pit: Pit,
  grouping: Grouping,
  cell: Cell,
) -> Int {
  range_list(0, end).sum(depth => {
    copper = pieces.counted_copper(hole.samples, depth)
    is_own = belongs(hole, hole_at, depth, pit, grouping, cell.group)
    if is_own { share(copper, cell.figure) } else { 0 }
  })
}

// The millimeter at `depth` is in the group's level, and in its hole and rock if they're asked for.
spec fn belongs(
  hole: Hole,
  hole_at: Int,
  depth: Int,
  pit: Pit,
  grouping: Grouping,
  group: Group,
) -> Bool {
  is_in_level = group.floor == levels.floor_at(hole, depth, pit)
  is_in_hole = match group.hole {
    some(at) => grouping.by_hole and at == hole_at
    none => not grouping.by_hole
  }

  is_in_rock = match pieces.counted_rock(hole.rocks, depth) {
    some(at) if grouping.by_rock => group.rock == hole.rocks[at].name
    else => group.rock is none
  }

  is_in_level and is_in_hole and is_in_rock
}

// What one millimeter adds to a figure. Lost or untested core adds only to its own length.
spec fn share(copper: Copper, figure: Figure) -> Int {
  match figure {
    :measured => if copper is :measured(_) { 1 } else { 0 }
    :below_limit => if copper is :below_limit(_) { 1 } else { 0 }
    :lost => if copper is :lost { 1 } else { 0 }
    :untested => if copper is :untested { 1 } else { 0 }
    :metal => half_ppm(copper)
  }
}

// What a length of one group's core adds to a cell.
spec fn from_core(group: Group, length: Int, copper: Copper, cell: Cell) -> Int {
  if group == cell.group { length * share(copper, cell.figure) } else { 0 }
}

// A piece's millimeters are all alike, so those down to `end` can be added at once.
proof fn piece_adds_its_millimeters(
  piece: Piece,
  end: Int,
  hole: Hole,
  hole_at: Size,
  pit: Pit,
  grouping: Grouping,
) {
  require pieces.is_right(piece, hole, pit), piece.from <= end <= piece.to
  decreases end
  claim every cell: Cell {
    from_hole(hole, hole_at, end, pit, grouping, cell)
      == from_hole(hole, hole_at, piece.from, pit, grouping, cell)
        + from_core(group_of(piece, hole, hole_at, grouping), end - piece.from, piece.copper, cell)
  }

  if end > piece.from {
    piece_adds_its_millimeters(piece, end - 1, hole, hole_at, pit, grouping)
    pieces.the_rules_leave_no_choice(piece, hole, pit, end - 1)
  }
}

// Surveys that all repeat their holes' own dips change no figure of any group.
pub proof fn repeated_dips_change_no_grade(
  surveyed: [Hole],
  straight: [Hole],
  pit: Pit,
  grouping: Grouping,
  cell: Cell,
) {
  require surveyed.size == straight.size
  require every at, hole in surveyed { courses.only_repeats_dip(hole, straight[at]) }
  claim if by_level(surveyed, pit, grouping) returns one
      and by_level(straight, pit, grouping) returns other {
    total(one, cell) == total(other, cell)
  }

  logs_add_the_same(surveyed, straight, straight.size, pit, grouping, cell)
}

proof fn logs_add_the_same(
  surveyed: [Hole],
  straight: [Hole],
  count: Int,
  pit: Pit,
  grouping: Grouping,
  cell: Cell,
) {
  require 0 <= count <= surveyed.size == straight.size
  require every at, hole in surveyed { courses.only_repeats_dip(hole, straight[at]) }
  decreases count
  claim from_holes(surveyed, count, pit, grouping, cell)
    == from_holes(straight, count, pit, grouping, cell)

  if count > 0 {
    at = count - 1
    logs_add_the_same(surveyed, straight, at, pit, grouping, cell)
    holes_add_the_same(surveyed[at], straight[at], at, straight[at].length, pit, grouping, cell)
  }
}

proof fn holes_add_the_same(
  surveyed: Hole,
  straight: Hole,
  hole_at: Int,
  end: Int,
  pit: Pit,
  grouping: Grouping,
  cell: Cell,
) {
  require courses.only_repeats_dip(surveyed, straight), end >= 0
  decreases end
  claim from_hole(surveyed, hole_at, end, pit, grouping, cell)
    == from_hole(straight, hole_at, end, pit, grouping, cell)

  if end > 0 {
    holes_add_the_same(surveyed, straight, hole_at, end - 1, pit, grouping, cell)
    levels.repeated_dips_move_nothing(surveyed, straight, end - 1, pit)
  }
}
