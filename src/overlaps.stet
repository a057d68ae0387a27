// Decides which of a hole's overlapping intervals counts at each depth. The highest rank wins, and
// of equal ranks, the interval that's listed later.
import ./holes { Depth }

pub data Interval { from: Depth, to: Depth, rank: Int } where from < to

// A stretch of the hole with one winner, which is an index into the intervals. It's none in a gap.
pub data Run { from: Depth, to: Depth, winner: Size? } where from < to

// The runs follow one another from the collar down to `end`.
pub spec fn reach(runs: [Run], end: Int) -> Bool {
  if runs.size == 0 { return end == 0 }
  runs[0].from == 0
    and runs[runs.size - 1].to == end
    and every at in 1..runs.size { runs[at - 1].to == runs[at].from }
}

// Of the intervals in low..high, the run's winner covers all of it and beats any that touch it.
pub spec fn is_right(run: Run, intervals: [Interval], low: Int, high: Int) -> Bool {
  0 <= low and high <= intervals.size and match run.winner {
    none => every other in low..high { not touches(intervals[other], run) }
    some(winner) => low <= winner < high
      and intervals[winner].from <= run.from
      and run.to <= intervals[winner].to
      and every other in low..high {
        if touches(intervals[other], run) {
          intervals[other].rank < intervals[winner].rank
            or (intervals[other].rank == intervals[winner].rank and other <= winner)
        }
      }
  }
}

spec fn touches(interval: Interval, run: Run) -> Bool {
  interval.from < run.to and run.from < interval.to
}

pub fn resolve(intervals: [Interval], length: Depth) -> List<Run> {
  proved require every interval in intervals { interval.to <= length }
  claim reach(result, length)
  claim every run in result { is_right(run, intervals, 0, intervals.size) }

  resolve_range(intervals, 0, intervals.size, length)
}

// Resolves each half and merges them, so it takes n log n steps however the intervals overlap.
fn resolve_range(intervals: [Interval], low: Size, high: Size, length: Depth) -> List<Run> {
  proved require low <= high <= intervals.size
  proved require every interval in intervals { interval.to <= length }
  claim reach(result, length)
  claim every run in result { is_right(run, intervals, low, high) }

  if high - low > 1 {
    middle = low + (high - low) / 2
    earlier = resolve_range(intervals, low, middle, length)
    later = resolve_range(intervals, middle, high, length)
    return merge(
      intervals,
      earlier,
      later,
      length,
      proof_only(low),
      proof_only(middle),
      proof_only(high),
    )
  }

  var runs = List<Run>(), depth: Depth = 0
  if low < high {
    only = intervals[low]
    if only.from > 0 { runs.push(Run { from: 0, to: only.from, winner: none }) }
    runs.push(Run { from: only.from, to: only.to, winner: low })
    depth = only.to
  }

  if depth < length { runs.push(Run { from: depth, to: length, winner: none }) }
  runs
}

fn merge(
  intervals: [Interval],
  earlier: [Run],
  later: [Run],
  length: Depth,
  low: ProofOnly<Size>,
  middle: ProofOnly<Size>,
  high: ProofOnly<Size>,
) -> List<Run> {
  proved require low <= middle <= high
  proved require reach(earlier, length)
    and every run in earlier { is_right(run, intervals, low, middle) }
  proved require reach(later, length)
    and every run in later { is_right(run, intervals, middle, high) }
  claim reach(result, length)
  claim every run in result { is_right(run, intervals, low, high) }

  var runs = List<Run>(), depth: Depth = 0, earlier_at = 0, later_at = 0
  while depth < length {
    invariant reach(runs, depth) and depth <= length

    // A winner of one half that beats the other half's winner beats all of both halves.
    invariant every run in runs { is_right(run, intervals, low, high) }
    invariant is_at(earlier, earlier_at, depth, length) and is_at(later, later_at, depth, length)

    first = earlier[earlier_at]
    second = later[later_at]
    to = min(first.to, second.to)
    var run = Run { from: depth, to, winner: better(intervals, first.winner, second.winner) }

    // An interval that has lost leaves no cut in the one that beat it.
    if runs.last() is some(previous) and previous.winner == run.winner {
      run.from = previous.from
      _ = runs.pop()
    }

    runs.push(run)
    depth = to
    if first.to == to { earlier_at += 1 }
    if second.to == to { later_at += 1 }
  }

  runs
}

// Until the hole ends, runs[at] is the run that holds `depth`.
pub spec fn is_at(runs: [Run], at: Int, depth: Int, length: Int) -> Bool {
  depth >= length or (0 <= at < runs.size and runs[at].from <= depth < runs[at].to)
}

fn better(intervals: [Interval], earlier: Size?, later: Size?) -> Size? {
  first = earlier else return later
  second = later else return earlier
  if intervals[first].rank > intervals[second].rank { first } else { second }
}
