# drillcore
drillcore works out how much copper there is in each level of an open pit. Geologists drill holes,
and record the rock and the copper along the core that comes out, at depths that rarely line up. This
command packs their tables into one file, called a *log*, and cuts the holes at the pit's steps. It
prints a grade for each step, and says how much of the core behind that grade was really tested.

The logs are packed by an older C module, in legacy/. This command replaces that module's reader.

## From tables to grades
The folder example/ has three tables. The first, holes.csv, lists the holes. A hole's *collar* is
where it starts, and `collar_m` is the elevation there. Its *dip* is its slope, and **-90 is straight
down**.

    hole,collar_m,dip_deg,length_m
    DDH-1,1205.000,-90.00,30.000
    DDH-2,1200.000,-30.00,45.000

The second, rocks.csv, says which rock was found between two depths along a hole.

    hole,from_m,to_m,rock
    DDH-1,0.000,5.000,gravel
    DDH-1,5.000,30.000,porphyry
    DDH-2,0.000,12.500,andesite
    DDH-2,12.500,42.000,porphyry

The third, samples.csv, gives the copper in parts per million (ppm). The code -1 means that the core
was lost, -2 that it wasn't tested, and -3 that it had too little copper to measure. The row with
round 2 is a retest, which replaces the earlier result from 8 to 10 m.

    hole,from_m,to_m,cu_ppm,limit_ppm,round
    DDH-1,0.000,5.000,-2,,1
    DDH-1,5.000,15.000,4000,,1
    DDH-1,15.000,18.000,-1,,1
    DDH-1,18.000,30.000,9000,,1
    DDH-1,8.000,10.000,7000,,2
    DDH-2,0.000,10.000,-3,100,1
    DDH-2,10.000,40.000,6000,,1

From the top of the project, build the program, pack the tables, and ask for the grades in a pit whose
steps are 15 m high. The build needs a C compiler. If you move tmp/main, keep tmp/main.foreign beside it.

    stet build
    tmp/main pack example/holes.csv example/rocks.csv example/samples.csv --out tmp/mine.dcl
    tmp/main grades tmp/mine.dcl --height 15

The last command prints:

    level_m,cu_pct,coverage_pct,length_m,measured_m,below_limit_m,lost_m,untested_m
    1200.000,,0.0,5.000,0.000,0.000,0.000,5.000
    1185.000,0.4393,93.3,45.000,32.000,10.000,3.000,0.000
    1170.000,0.7500,80.0,25.000,20.000,0.000,0.000,5.000

Each row is a *level*, which is one step of the pit, and is named by the elevation of its floor. So the
second row is for the 45 m of core that lies between the elevations 1185 and 1200.

- The *grade*, `cu_pct`, is the percent of copper. It's the mean over the tested core, weighted by
  length, to the nearest ppm. It's blank if none was tested, as in the first row.
- The *coverage* is the share of the core that was tested, rounded down. In the second row, 3 m of the
  45 were lost, so it's 93.3 percent.

## The commands
| Command | What it does |
|-|-|
| `pack` | Checks three CSV tables, and a fourth with `--surveys FILE`, and has the C module pack them into the log that `--out` names. |
| `grades` | Prints a row for each level. `--by-hole` and `--by-rock` split the rows further, and `--cutoff PERCENT` marks each as ore or waste. |
| `pieces` | Cuts each hole wherever the level, rock or sample changes, and shows which sample counts. |
| `trace` | Prints each hole's elevation at its collar, its surveys and its end, beside what it would be with no surveys. |
| `dump` | Prints a log's `holes`, `rocks`, `samples` or `surveys` as they're stored, in the form that `pack` takes. |
| `compare` | Runs the old C reader and the new one on a log, and lists each stored record that differs. |

You can try the other four on the example's log:

    tmp/main pieces tmp/mine.dcl --height 15
    tmp/main trace tmp/mine.dcl
    tmp/main dump tmp/mine.dcl --table rocks
    tmp/main compare tmp/mine.dcl

For `grades` and `pieces`, `--height` is the height of every one of the pit's steps, and `--datum` is
the elevation of any one level's floor (0 by default). Both are in meters.

The exit code is 1 for a bad table or log, 2 for a wrong option or a file that can't be read, 3 if
output couldn't be written, and 4 if the C module and the new reader disagree. An option that's
given twice is a wrong option, even with the same value.

## Ore and waste
`grades --cutoff PERCENT` adds a last column, `class`, which is `ore` where the row's grade is at or
above the cutoff, and `waste` where it's below. The cutoff is in percent copper, like `cu_pct`, so 0.3
means 3,000 ppm. It runs from 0 to 100, with up to four decimal places.

    tmp/main grades tmp/mine.dcl --height 15 --cutoff 0.5

That prints:

    level_m,cu_pct,coverage_pct,length_m,measured_m,below_limit_m,lost_m,untested_m,class
    1200.000,,0.0,5.000,0.000,0.000,0.000,5.000,
    1185.000,0.4393,93.3,45.000,32.000,10.000,3.000,0.000,waste
    1170.000,0.7500,80.0,25.000,20.000,0.000,0.000,5.000,ore

Each row is marked by its own grade as it's printed, also under `--by-hole` and `--by-rock`. So a mean
of 2,999.5 ppm, which shows as 0.3000, is ore at a cutoff of 0.3. Coverage plays no part.

**A row with no tested core has no grade, so its `class` is blank** at any cutoff.

## The tables
| Table | Columns |
|-|-|
| holes | `hole`, `collar_m`, `dip_deg`, `length_m` |
| rocks | `hole`, `from_m`, `to_m`, `rock` |
| samples | `hole`, `from_m`, `to_m`, `cu_ppm`, `limit_ppm` (the detection limit), `round` (higher for a retest) |
| surveys (optional) | `hole`, `depth_m` (from 0 to the hole's length), `dip_deg` |

Depths are measured along the hole, to the millimeter. `cu_ppm`, `limit_ppm` and `round` are whole
numbers. A point is always the decimal mark, and zeros after it don't count, so `450.000` is 450 and
`4.500` is refused. `cu_ppm` may also be a code:

| Code | Means | Counts as |
|-|-|-|
| -1 | lost core | nothing: it lowers the coverage, and not the grade |
| -2 | untested rock | the same, as does core with no sample at all |
| -3 | too little copper to measure | half of `limit_ppm`, which other samples may leave blank |

Where samples overlap, just one counts, and they're never averaged. One with a result (a measurement
or -3) beats one without. Then the higher round wins, and then the later row. Where rocks overlap, the
later row wins.

Many mines write down as positive, and a table can't say which it means. So `pack` refuses any dip
above 0, of a hole or a survey, unless you give it `--allow-upward`. With that option the sign is
taken on trust: a positive dip is a hole that's drilled upward, and a table that writes down as
positive puts its grades in the wrong levels. The other commands need no option to read a log with
upward holes.

After the header, a row whose cells are all empty, or only spaces and tabs, is passed over, however
many cells it has. Its line still counts in messages. A row with anything in any cell is read or
refused, even if that's in a column that `pack` doesn't use.

Stray quotes, such as ditto marks, can join several rows into one, and a table can't say whether
that's meant. So `pack` refuses a table with a line break (LF or CR) inside a quoted cell, in any column
or in the header, and gives the line where the first such cell begins. With `--allow-line-breaks`,
quotes are taken on trust, and a quoted cell may have several lines, whatever they hold. **With that
option, stray quotes can join rows unnoticed.** A name with a line break is still refused, and so is a
quote that's never closed.

## Holes that bend
A *survey* is a dip that was measured at some depth down a hole. Give `pack` a table of them with
`--surveys FILE`.

A hole's own dip counts as a survey at depth 0, unless the surveys give one there. They may come in
any order, and of those at one depth, the later row counts. Each millimeter of core has the dip of the
survey that's nearest its middle, or of the shallower one if two are equally near. So a dip changes
halfway between surveys, and the last one holds to the end.

**The path is straight between those changes, and a hole's compass direction isn't used.** Only the
sines of the dips are rounded, to nine places.

`pieces` and `grades` follow that path. A change of dip alone starts no new piece, and a level that a
hole leaves and comes back to still has one row. Use `trace` to spot a mistyped survey. It rounds to
the nearest millimeter, and a half goes to the higher elevation.

## Logs
A log's first four bytes name its layout, which legacy/dcl.h describes along with the codes. `DCL1` is
the older layout, which has no room for surveys, and `DCL2` is the one that has them. `pack` writes
`DCL2` only if there's at least one survey. A program from before surveys reads only `DCL1`, and says
that a `DCL2` file isn't a drilling log.

`pack` replaces a file at `--out` only if it's empty or begins with `DCL1` or `DCL2`, as a log does, and
isn't one of the run's tables. For any other file, or one that it can't read, it exits with 2 and leaves
the file as it was. A link is judged by the file that it leads to. Devices aren't judged, so
`--out /dev/stdout` can send a log to another program.

An old log may have a name that isn't UTF-8, or that has a control character. `dump` and `compare`
print each of its bytes outside 20 to 7E (hex), and each of its backslashes, as `\x` and two capital
hex digits. So Ä1 in Latin-1 becomes `\xC41`. Every other name prints as it is, which means that a
sound name that's really spelled `\xC41` looks the same. `pack` takes such text as it stands, and
guesses no encoding.

## What's proved
A proof covers every input, while a test covers only the inputs that it tries. `stet prove --thorough`
checks the proofs. What they leave out is listed under "What's only tested".

**Reading a log**
- The new reader accepts a log exactly if it follows the layout, checksum included, and then gives
  just the records that it holds, each field in its place. It can't panic on any bytes. The layout
  here is the one in src/layout.stet.
- `pieces`, `grades` and `trace` then check the log, and it passes exactly if all of its records make
  sense. Names are printable and not blank, and no two holes share one. Each hole and interval has a
  length, and each interval and survey is within its hole. Dips, codes and copper are in range, and
  each -3 has a limit. `dump` and `compare` don't make that check.
- The check carries every hole, rock, sample and survey over unchanged and in order, and takes no
  negative code for a measurement. A detection limit is kept only for the code -3.
- No piece, grade or trace is worked out from a log that the reader or the check refused.
- Given the two readers' answers, the comparison finds no difference exactly when they're the same.
- Two different names that aren't UTF-8, or that have control characters, are never turned into the
  same text, and that text is printable ASCII. Every other name is left as it is.

**Pieces, grades and traces**
- A hole's pieces run from its collar to its end with no gap or overlap, and add up exactly to its
  length in millimeters. The lengths behind all the grades add up exactly to all that was drilled.
- At every millimeter, the sample and the rock that count are the ones that the rules above choose.
  So a retest changes nothing outside its own depths, and lost or untested core erases no result.
- Every millimeter of a piece has its middle in the piece's level, and in no other. Its dip is the
  one that the rules above choose, and it begins just where the one before it ended.
- A piece ends only where the level changes, or the row of rocks or samples that counts. So two rows
  that name the same rock still make two pieces.
- Whatever a hole's surveys are, each millimeter keeps its rock and its sample.
- A hole is exactly straight if it has no surveys, or if they all repeat its own dip. Such surveys
  change no piece, and none of the totals behind a grade.
- A trace has one row for each different depth among a hole's collar, its surveys and its end, from
  shallow to deep. Both of a row's elevations are right to the nearest millimeter.
- Each row of `grades` adds up just the core in its level, and in its hole and rock if those are asked
  for. That goes for its copper, and for its measured, below-limit, lost and untested lengths. Every
  millimeter has a row, and no row is without core.
- A row's grade is the mean over its tested core, to the nearest ppm, and its coverage is the share
  that was tested, rounded down. Lost or untested core never moves a grade, and without tested core
  there is no grade.
- With a cutoff, a row's `class` is `ore` if the number in its `cu_pct` cell reaches the cutoff, and
  `waste` if it doesn't. Both cells are blank exactly if none of the row's core was tested.
- A cutoff adds one cell after a row's figures, and changes none of them.

These proofs cover only runs that finish. They stop at the pieces and rows in memory, and take the
sine of each dip as given.

**Packing**
- `pack` saves only a log whose records all make sense, and the program writes no other file.
- No log is saved with a dip above 0, of a hole or of any survey, unless `--allow-upward` was given.
- No log is saved until each table in the options has been read.
- `pack` never replaces a file that has anything in it and doesn't begin with `DCL1` or `DCL2`. That
  goes by a look just before the save, so it doesn't cover a file that another program writes in
  between.

## What's checked at run time
- Nothing is proved about the C module, which runs in a sandbox. On every run, `pack` checks that
  the new reader gets back what was packed. It's proved that no log is saved without that check.
- Damage is found by the layout and a 32-bit checksum. A log that was changed and given a new
  checksum is a different log, and isn't noticed.
- `compare` checks that the two readers agree on your log.

## What's only tested
`stet test --thorough --scripts` runs all the tests.

**Tables and options**
- A log has every row of your tables, with the values that you wrote. The tables of generated logs
  read back the same. Other columns and empty rows change nothing, and a row with anything in it is
  never taken for an empty one.
- Unless line breaks are allowed, each line after the header that has anything in a cell becomes
  exactly one record, or its table is refused. That's tried with stray quotes in up to five columns, in
  the header and in short rows.
- The options are read and passed on as you gave them. One that's repeated is refused, such as a
  second `--surveys`.
- `pack` accepts a dip of 0 or below, does replace logs and empty files, and never replaces one of the
  run's own tables. Its refusals say what's wrong.

**Logs**
- The C module has the same layout as src/layout.stet, and the two readers agree on generated and
  damaged logs. A refusal names the right kind of damage.
- A log begins with `DCL1` exactly if it has no surveys, and then has the bytes that a program from
  before surveys packs.
- `compare` runs both readers, lists the records that differ, and gives the right exit code.
- `dump` and `compare` print a name's odd bytes as they're spelled above.

**Reports**
- The sine of each dip, on which the levels and elevations rest, is right to the nearest billionth.
  That's tried at all 18,001 dips, against a power series.
- The rows are sorted and printed correctly, with each figure under its own heading. A cutoff keeps the
  same rows, in the same order.
- The whole path from tables to `pieces`, `grades` and `trace` agrees with a model that looks at one
  millimeter at a time, with surveys and without. So do the marks, at a cutoff that's one row's own
  grade, and just above it.

**Crashes and size**
- Apart from the new reader, it's only tested that nothing panics.
- test/sanitizers.sh runs the C module and its glue, src/legacy.c, under AddressSanitizer,
  LeakSanitizer and UBSan. It packs 20,000 logs as memory runs out at each allocation, and reads a
  million changed ones. Stet's side of each call is a stand-in there. The script says that it was
  skipped if the C compiler has no sanitizers.
- test/large.py runs every command on a mine of 2,000 holes and 450,000 samples, with surveys and
  without, and on one hole that turns 200,000 times. Each takes under a second. It also packs a table
  that ends in a million empty rows.

## Where things are
| In src/ | What's there |
|-|-|
| main.stet | The command line, and all use of files |
| tables.stet, csv_rows.stet, drafts.stet | The tables' columns, the reading of CSV text, and the records that `pack` builds from it |
| raw.stet, reader.stet, legacy.stet, legacy.c | A log's stored records, the new reader, and the way to the C module |
| holes.stet | The check that a log's records make sense |
| courses.stet, levels.stet, overlaps.stet, pieces.stet, tallies.stet, grades.stet, stations.stet | From a hole to its path, its pieces, its grades and its trace |
| reports.stet, printing.stet, names.stet, comparison.stet | What the commands print |
| commands/ | The tests of each command, whose helpers are in main.tests |

The spec functions, layout.stet, model.tests and the C reader say again what the code does, in order
to check it. Keep them apart from that code, or one slip could change both.
