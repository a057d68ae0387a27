// Adds up the pieces of every hole by the level that they lie in.
import ./holes { Hole }
import ./levels { Pit }
import ./pieces { Piece }
import ./tallies { Tally, half_ppm }

pub data Grouping { by_hole: Bool = false, by_rock: Bool = false }

// The core that one grade is for. `hole` is a position in the log. It and `rock` are none unless
// the grouping asks for them, and `rock` is also none where no rock was logged.
pub data Group { hole: Size?, floor: Int, rock: Text? }

data Part { group: Group, piece: Piece }

pub fn by_level(log: [Hole], pit: Pit, grouping: Grouping) -> Map<Group, Tally> {
  // Every millimeter that was drilled is counted once.
  claim core_in(result) == log.sum(hole => hole.length)

  var totals = Map<Group, Tally>()
  for at, hole in log {
    parts =
      pieces.cut(hole, pit).map(piece => Part { group: group_of(piece, hole, at, grouping), piece })
    add_parts(edit totals, parts)
  }

  totals
}

fn group_of(piece: Piece, hole: Hole, hole_at: Size, grouping: Grouping) -> Group {
  Group {
    hole: if grouping.by_hole { hole_at } else { none },
    floor: piece.floor,
    rock: if grouping.by_rock and piece.rock is some(at) { hole.rocks[at].name } else { none },
  }
}

fn add_parts(edit totals: Map<Group, Tally>, parts: [Part]) {
  claim core_in(totals) == core_in(old totals) + parts.sum(part => part.piece.to - part.piece.from)
  claim every group: Group {
    has_gained(tally_of(old totals, group), tally_of(totals, group), parts, group)
  }

  for at, part in parts {
    invariant core_in(totals)
      == core_in(old totals) + parts[..at].sum(done => done.piece.to - done.piece.from)
    invariant every group: Group {
      has_gained(tally_of(old totals, group), tally_of(totals, group), parts[..at], group)
    }

    edit tally = totals.get_or_insert(part.group, Tally())
    tally = tally.plus(part.piece.to - part.piece.from, part.piece.copper)
  }
}

spec fn core_in(totals: Map<Group, Tally>) -> Int {
  totals.values().sum(tally => tally.measured + tally.below_limit + tally.lost + tally.untested)
}

spec fn tally_of(totals: Map<Group, Tally>, group: Group) -> Tally {
  totals.get(group) else Tally()
}

// A group's tally gains just its own parts, each weighted by its length.
spec fn has_gained(before: Tally, after: Tally, parts: [Part], group: Group) -> Bool {
  metal = parts.sum(part => share(part, group, true) * half_ppm(part.piece.copper))
  measured = parts.sum(part => share(part, group, part.piece.copper is :measured(_)))
  below_limit = parts.sum(part => share(part, group, part.piece.copper is :below_limit(_)))
  lost = parts.sum(part => share(part, group, part.piece.copper is :lost))
  untested = parts.sum(part => share(part, group, part.piece.copper is :untested))

  after.metal == before.metal + metal
    and after.measured == before.measured + measured
    and after.below_limit == before.below_limit + below_limit
    and after.lost == before.lost + lost
    and after.untested == before.untested + untested
}

// The length that a part gives to a group, if it's of the kind that's being added up.
spec fn share(part: Part, group: Group, is_of_kind: Bool) -> Int {
  if part.group == group and is_of_kind { part.piece.to - part.piece.from } else { 0 }
}
