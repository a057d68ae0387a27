# drillcore
Turns copper drilling logs into a length-weighted grade for each level of a pit, with the coverage
behind each figure. The logs are packed by a C module, in legacy/, whose reader this command
replaces.

## Running it
`stet build` writes tmp/main, and needs a C compiler. Keep tmp/main.foreign beside it.

    tmp/main pack example/holes.csv example/rocks.csv example/samples.csv --out tmp/mine.dcl
    tmp/main compare tmp/mine.dcl
    tmp/main dump tmp/mine.dcl --table rocks
    tmp/main pieces tmp/mine.dcl --height 15
    tmp/main grades tmp/mine.dcl --height 15

The last of those prints:

    level_m,cu_pct,coverage_pct,length_m,measured_m,below_limit_m,lost_m,untested_m
    1200.000,,0.0,5.000,0.000,0.000,0.000,5.000
    1185.000,0.4393,93.3,45.000,32.000,10.000,3.000,0.000
    1170.000,0.7500,80.0,25.000,20.000,0.000,0.000,5.000

| Command | What it does |
|-|-|
| `pack` | Checks three CSV tables, and a fourth with `--surveys FILE`, and has the C module pack them into a log. |
| `compare` | Runs the old C reader and the new one on a log, and lists each raw record that differs. |
| `dump` | Prints a log's `holes`, `rocks`, `samples` or `surveys` as they're stored, in the form that `pack` takes. |
| `pieces` | Cuts each hole wherever the level, rock or sample changes, and shows which sample counts. |
| `grades` | Prints a row for each level. `--by-hole` and `--by-rock` split the rows further, and `--cutoff PERCENT` marks each as ore or waste. |
| `trace` | Prints each hole's elevation at its collar, its surveys and its end, beside what it would be with no surveys. |

`pack` replaces a file at `--out` only if it's empty or begins with `DCL1` or `DCL2`, as a log does, and
isn't one of the run's tables. For any other file, or one that it can't read, it exits with 2 and leaves
the file as it was. A link is judged by the file that it leads to. Devices aren't judged, so
`--out /dev/stdout` can send a log to another program.

`--height` is the height of the pit's steps, and `--datum` is the elevation of any one level's floor
(0 by default). Both are in meters. A level is named by its floor.

The exit code is 1 for a bad table or log, 2 for a wrong option or a file that can't be read, 3 if
output couldn't be written, and 4 if the C module and the new reader disagree. An option that's
given twice is a wrong option, even with the same value.

## Ore and waste
`grades --cutoff PERCENT` adds a last column, `class`, which is `ore` where the row's grade is at or
above the cutoff, and `waste` where it's below. The cutoff is in percent copper, like `cu_pct`, so 0.3
means 3,000 ppm. It runs from 0 to 100, with up to four decimal places.

    tmp/main grades tmp/mine.dcl --height 15 --cutoff 0.5

That prints:

    level_m,cu_pct,coverage_pct,length_m,measured_m,below_limit_m,lost_m,untested_m,class
    1200.000,,0.0,5.000,0.000,0.000,0.000,5.000,
    1185.000,0.4393,93.3,45.000,32.000,10.000,3.000,0.000,waste
    1170.000,0.7500,80.0,25.000,20.000,0.000,0.000,5.000,ore

Each row is marked by its own grade as it's printed, also under `--by-hole` and `--by-rock`. So a mean
of 2,999.5 ppm, which shows as 0.3000, is ore at a cutoff of 0.3. Coverage plays no part.

**A row with no tested core has no grade, so its `class` is blank** at any cutoff.

## The tables
| Table | Columns |
|-|-|
| holes | `hole`, `collar_m` (the elevation where it starts), `dip_deg` (**-90 is straight down**), `length_m` |
| rocks | `hole`, `from_m`, `to_m`, `rock` |
| samples | `hole`, `from_m`, `to_m`, `cu_ppm`, `limit_ppm` (the detection limit), `round` (higher for a retest) |
| surveys (optional) | `hole`, `depth_m` (from 0 to the hole's length), `dip_deg` |

After the header, a row whose cells are all empty, or only spaces and tabs, is passed over, however
many cells it has. Its line still counts in messages. A row with anything in any cell is read or
refused, even if that's in a column that `pack` doesn't use.

Stray quotes, such as ditto marks, can join several rows into one, and a table can't say whether
that's meant. So `pack` refuses a table with a line break (LF or CR) inside a quoted cell, in any column
or in the header, and gives the line where the first such cell begins. With `--allow-line-breaks`,
quotes are taken on trust, and a quoted cell may have several lines, whatever they hold. **With that
option, stray quotes can join rows unnoticed.** A name with a line break is still refused, and so is a
quote that's never closed.

Many mines write down as positive, and a table can't say which it means. So `pack` refuses any dip
above 0, of a hole or a survey, unless you give it `--allow-upward`. With that option the sign is
taken on trust: a positive dip is a hole that's drilled upward, and a table that writes down as
positive puts its grades in the wrong levels. The other commands need no option to read a log with
upward holes.

Depths are measured along the hole, to the millimeter. `cu_ppm`, `limit_ppm` and `round` are whole
numbers. A point is always the decimal mark, and zeros after it don't count, so `450.000` is 450 and
`4.500` is refused. `cu_ppm` may also be a code:

| Code | Means | Counts as |
|-|-|-|
| -1 | lost core | nothing: it lowers the coverage, and not the grade |
| -2 | untested rock | the same, as does core with no sample at all |
| -3 | too little copper to measure | half of `limit_ppm`, which other samples may leave blank |

Where samples overlap, one with a result (a measurement or -3) beats one without. Then the higher
round wins, and then the later row. Where rocks overlap, the later row wins.

A grade is the mean over the tested core, to the nearest ppm, and is blank if none was tested.
Coverage is the share of the core that was tested, rounded down.

An old log may have a name that isn't UTF-8, or that has a control character. `dump` and `compare`
print each of its bytes outside 20 to 7E (hex), and each of its backslashes, as `\x` and two capital
hex digits. So Ä1 in Latin-1 becomes `\xC41`. Every other name prints as it is, which means that a
sound name that's really spelled `\xC41` looks the same. `pack` takes such text as it stands, and
guesses no encoding.

## Holes that bend
A hole's own dip counts as a survey at depth 0, unless the surveys give one there. They may come in
any order, and of those at one depth, the later row counts. Each millimeter of core has the dip of the
survey that's nearest its middle, or of the shallower one if two are equally near. So a dip changes
halfway between surveys, and the last one holds to the end.

**The path is straight between those changes, and a hole's compass direction isn't used.** Only the
sines of the dips are rounded, to nine places.

`pieces` and `grades` follow that path. A change of dip alone starts no new piece, and a level that a
hole leaves and comes back to still has one row. Use `trace` to spot a mistyped survey. It rounds to
the nearest millimeter, and a half goes to the higher elevation.

A log with no surveys is packed just as it always was. A program from before surveys refuses a log
that has any, and says that it isn't a drilling log.

## What's proved
**Reading a log**
- The new reader accepts a log exactly if it follows the layout, checksum included, and then gives
  just the records that it holds, each field in its place. It can't panic on any bytes. The layout
  here is src/layout.stet. That the C module has the same one is only tested, and so is which kind
  of damage a refusal names.
- `pieces`, `grades` and `trace` then check the log, and it passes exactly if all of its records make
  sense. Names are printable and not blank, and no two holes share one. Each hole and interval has a
  length, and each interval and survey is within its hole. Dips, codes and copper are in range, and
  each -3 has a limit. `dump` and `compare` don't make that check.
- The check carries every hole, rock, sample and survey over unchanged and in order, and takes no
  negative code for a measurement. A detection limit is kept only for the code -3.
- No piece, grade or trace is worked out from a log that the reader or the check refused.
- Given the two readers' answers, the comparison finds no difference exactly when they're the same.
  That `compare` runs both readers, what it lists and its exit code are only tested.
- Two different names that aren't UTF-8, or that have control characters, are never turned into the
  same text, and that text is printable ASCII. Every other name is left as it is. Just how the bytes
  are spelled, and that `dump` and `compare` print that text, are only tested.

**Pieces, grades and traces**
- A hole's pieces run from its collar to its end with no gap or overlap, and add up exactly to its
  length in millimeters. The lengths behind all the grades add up exactly to all that was drilled.
- At every millimeter, the sample and the rock that count are the ones that the rules above choose.
  So a retest changes nothing outside its own depths, and lost or untested core erases no result.
- Every millimeter of a piece has its middle in the piece's level, and in no other. Its dip is the
  one that the rules above choose, and it begins just where the one before it ended.
- A piece ends only where the level changes, or the row of rocks or samples that counts. So two rows
  that name the same rock still make two pieces.
- Whatever a hole's surveys are, each millimeter keeps its rock and its sample.
- A hole is exactly straight if it has no surveys, or if they all repeat its own dip. Such surveys
  change no piece, and none of the totals behind a grade.
- A trace has one row for each different depth among a hole's collar, its surveys and its end, from
  shallow to deep. Both of a row's elevations are right to the nearest millimeter.
- Each row of `grades` adds up just the core in its level, and in its hole and rock if those are asked
  for. That goes for its copper, and for its measured, below-limit, lost and untested lengths. Every
  millimeter has a row, and no row is without core.
- A row's grade is the mean over its tested core, to the nearest ppm, and its coverage is the share
  that was tested, rounded down. Lost or untested core never moves a grade, and without tested core
  there is no grade.
- With a cutoff, a row's `class` is `ore` if the number in its `cu_pct` cell reaches the cutoff, and
  `waste` if it doesn't. Both cells are blank exactly if none of the row's core was tested.
- A cutoff adds one cell after a row's figures, and changes none of them. That the report keeps the
  same rows, in the same order, is only tested.

These proofs stop at the pieces and rows in memory, and cover only runs that finish. So these are only
tested:
- the sine of each dip, on which the levels and elevations rest
- that the options are passed on as you gave them
- that the rows are sorted and printed correctly, with each figure under its own heading
- that nothing panics, apart from the reader

**Packing**
- `pack` saves only a log whose records all make sense, and the program writes no other file.
- No log is saved with a dip above 0, of a hole or of any survey, unless `--allow-upward` was given.
  That other dips are accepted, and what the refusal says, are only tested.
- No log is saved until each table in the options has been read. That a second `--surveys` is
  refused, like any repeated option, is only tested.
- `pack` never replaces a file that has anything in it and doesn't begin with `DCL1` or `DCL2`. That
  goes by a look just before the save, so it doesn't cover a file that another program writes in
  between. That logs and empty files are replaced, and what the refusal says, are only tested.

It's only tested that the log has every row of your tables, with the values that you wrote, and that
it never replaces one of those tables.

## What's checked at run time
- Nothing is proved about the C module, which runs in a sandbox. On every run, `pack` checks that
  the new reader gets back what was packed. It's proved that no log is saved without that check.
- Damage is found by the layout and a 32-bit checksum. A log that was changed and given a new
  checksum is a different log, and isn't noticed.
- `compare` checks that the two readers agree on your log.

## What's only tested
- The sine is right to the nearest billionth at each of the 18,001 dips, against a power series.
- The two readers agree, on generated and damaged logs.
- A log with no surveys is packed into the same bytes as before, and only such a log begins with DCL1,
  which is all that an older program reads.
- Reading the CSV tables and the options, and printing the reports. The tables of generated logs
  read back the same, and the whole path from tables to `pieces`, `grades` and `trace` is compared
  with a model that looks at one millimeter at a time, with surveys and without. So are the marks, at
  a cutoff that's one row's own grade, and just above it. Other columns and empty rows change nothing,
  and a row with anything in it is never taken for an empty one. Unless line breaks are allowed, each
  line after the header that has anything in a cell becomes exactly one record, or its table is
  refused. That's tried with stray quotes in up to five columns, in the header and in short rows.
- test/sanitizers.sh runs the C module and its glue, src/legacy.c, under AddressSanitizer,
  LeakSanitizer and UBSan. It packs 20,000 logs as memory runs out at each allocation, and reads a
  million changed ones. Stet's side of each call is a stand-in there. The script says that it was
  skipped if the C compiler has no sanitizers.
- test/large.py runs every command on a mine of 2,000 holes and 450,000 samples, with surveys and
  without, and on one hole that turns 200,000 times. Each takes under a second. It also packs a table
  that ends in a million empty rows.

`stet prove --thorough` checks the proofs, and `stet test --thorough --scripts` runs all the tests.
