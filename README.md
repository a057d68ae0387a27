# drillcore
Turns copper drilling logs into a length-weighted grade for each level of a pit, with the coverage
behind each figure. The logs are packed by a C module, in legacy/, whose reader this command
replaces.

## Running it
`stet build` writes tmp/main, and needs a C compiler. Keep tmp/main.foreign beside it.

    tmp/main pack example/holes.csv example/rocks.csv example/samples.csv --out tmp/mine.dcl
    tmp/main compare tmp/mine.dcl
    tmp/main dump tmp/mine.dcl --table rocks
    tmp/main pieces tmp/mine.dcl --height 15
    tmp/main grades tmp/mine.dcl --height 15

The last of those prints:

    level_m,cu_pct,coverage_pct,length_m,measured_m,below_limit_m,lost_m,untested_m
    1200.000,,0.0,5.000,0.000,0.000,0.000,5.000
    1185.000,0.4393,93.3,45.000,32.000,10.000,3.000,0.000
    1170.000,0.7500,80.0,25.000,20.000,0.000,0.000,5.000

| Command | What it does |
|-|-|
| `pack` | Checks three CSV tables, and has the C module pack them into a log. |
| `compare` | Runs the old C reader and the new one on a log, and lists each raw record that differs. |
| `dump` | Prints a log's `holes`, `rocks` or `samples` as they're stored, in the form that `pack` takes. |
| `pieces` | Cuts each hole wherever the level, rock or sample changes, and shows which sample counts. |
| `grades` | Prints a row for each level. `--by-hole` and `--by-rock` split the rows further. |

`--height` is the height of the pit's steps, and `--datum` is the elevation of any one level's floor
(0 by default). Both are in meters. A level is named by its floor.

The exit code is 1 for a bad table or log, 2 for a wrong option or a file that can't be read, 3 if
output couldn't be written, and 4 if the C module and the new reader disagree.

## The tables
| Table | Columns |
|-|-|
| holes | `hole`, `collar_m` (the elevation where it starts), `dip_deg` (**-90 is straight down**), `length_m` |
| rocks | `hole`, `from_m`, `to_m`, `rock` |
| samples | `hole`, `from_m`, `to_m`, `cu_ppm`, `limit_ppm` (the detection limit), `round` (higher for a retest) |

Depths are measured along the hole, to the millimeter. `cu_ppm` is a whole number, or a code:

| Code | Means | Counts as |
|-|-|-|
| -1 | lost core | nothing: it lowers the coverage, and not the grade |
| -2 | untested rock | the same, as does core with no sample at all |
| -3 | too little copper to measure | half of `limit_ppm`, which other samples may leave blank |

Where samples overlap, one with a result (a measurement or -3) beats one without. Then the higher
round wins, and then the later row. Where rocks overlap, the later row wins.

A grade is the mean over the tested core, to the nearest ppm, and is blank if none was tested.
Coverage is the share of the core that was tested, rounded down.

## What's proved
- A hole's pieces run from its collar to its end with no gap or overlap, and add up exactly to its
  length in millimeters. The lengths behind all the grades add up exactly to all that was drilled.
- At every millimeter, the sample and the rock that count are the ones that the rules above choose.
  So a retest changes nothing outside its own depths, and lost or untested core erases no result.
- No negative code is taken for a measurement. Lost or untested core never moves a grade, and
  without tested core there is no grade.
- Every millimeter of a piece has its middle in the piece's level, given the hole's collar and the
  sine of its dip. Finding those two, with the sine to nine places, is only tested.
- Adding a hole's pieces gives each row just the lengths and the length-weighted copper of the
  pieces that are labeled for it, and a row's grade and coverage are the right quotients of its
  totals. Labeling the pieces by level, hole and rock is only tested.
- The new reader can't panic on any bytes, and accepts no log whose checksum is wrong.
- The comparison finds no difference exactly when both readers gave the same answer.

## What's only tested, or checked at run time
- Nothing is proved about the C module, which runs in a sandbox. On every run, `pack` checks that
  the new reader gets back what was packed, before it saves the log.
- That the two readers agree is tested, on generated and damaged logs. `compare` checks it for yours.
- Reading the CSV tables and the options, carrying a log's records into the checked holes, and
  printing the reports are tested. So is the whole path from tables to grades, against a model that
  looks at one millimeter at a time.
- test/large.py runs every command on a mine of 2,000 holes and 450,000 samples. Each takes under a
  second.
