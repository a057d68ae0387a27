fn runs_of(intervals: [(Depth, Depth, Int)], length: Depth) -> List<(Int, Int, Size?)> {
  resolve(intervals.map(((from, to, rank)) => Interval { from, to, rank }), length)
    .map(run => (Int(run.from), Int(run.to), run.winner))
}

expect runs_of([], 9) == [(0, 9, none)]

// A higher rank takes just the depths that it covers, wherever it's listed.
expect runs_of([(0, 9, 1), (3, 5, 2)], 9) == [(0, 3, 0), (3, 5, 1), (5, 9, 0)]
expect runs_of([(3, 5, 2), (0, 9, 1)], 9) == [(0, 3, 1), (3, 5, 0), (5, 9, 1)]

// In a tie, the later one wins.
expect runs_of([(1, 5, 1), (3, 8, 1)], 9) == [(0, 1, none), (1, 3, 0), (3, 8, 1), (8, 9, none)]

// Intervals that are hidden leave no cuts.
expect runs_of([(0, 4, 1), (4, 9, 1), (0, 9, 2)], 9) == [(0, 9, 2)]
