# Notes

## Open questions
None.

## Rules that must always hold
1. The pieces of a hole add up exactly to its length in millimeters, with no gap and no overlap.
2. Lost or untested core never counts as zero copper. It lowers the coverage, and never the grade.
3. A retest replaces an earlier result only over the depths that it covers.
4. Each millimeter of core counts toward the one level of the pit that it lies in.
5. A grade is weighted by length, and the lengths beside it account for all of the core.
6. The new reader finds just what the old one does, and a damaged log never yields a grade.
7. `pack` never saves a hole or a survey that goes upward, unless `--allow-upward` was given.
8. Two different names that aren't UTF-8, or that have control characters, never come out of `dump`
   alike.
9. `pack` never leaves out a row that has anything in it. Each line after a header that has anything
   in a cell becomes exactly one record, or its table is refused. Under `--allow-line-breaks`, the
   quotes say where a row ends, so that goes for each row and not for each line.
10. Surveys change only the level that core counts toward. Each millimeter keeps its rock and its
    sample, and counts exactly once.
11. A path has no jumps and gathers no rounding: surveys that all repeat a hole's own dip change no
    piece and no grade.
12. Every old log gives the answers that it gave before, and a log with no surveys is packed byte for
    byte as it was. A program from before surveys refuses a log that has any.
13. A row's mark, `ore` or `waste`, never disagrees with the grade that's printed beside it.
14. A cutoff only adds its column. The rows, their order and their figures stay the same.
15. `pack` never ignores a table that the command line names.
16. `pack` never replaces a file that has anything in it and doesn't begin as a log does.

## Other rules that a user would notice
- Overlapping samples are never averaged, and their log isn't refused.
- A retest that's below a coarse limit replaces a finer measurement. So one that's coded -3 with a
  limit of 10,000 ppm turns a measured 20 ppm into 5,000.
- A row with no tested core has a blank `class` at any cutoff, even 0, since to call it waste would
  break rule 2.
- A mark goes by the printed grade alone, even where the coverage is low or all of the core was below
  its limit. So core that's all coded -3 with a limit of 10,000 ppm is `ore` at a cutoff of 0.3.
- `compare` looks at the records as they're stored, before any code or overlap is interpreted.
- A run has one step height for the whole pit.
- A survey that's replaced is still checked, kept in the log, dumped and counted by `compare`. A
  hole's own dip is still checked when a survey replaces it, and `if_straight_m` still uses it.
- `trace` has a row for a survey whose dip reaches no core, as when it's at the end of its hole and
  1 mm below another.
- The codes and the layout of a log are those that legacy/dcl.h defines.
- A dip above 90 is refused with or without `--allow-upward`.
- A level includes its floor, so a horizontal hole that runs along a floor is in the level above it.
- Grades are weighted by length along the hole, and not by height or density.
- A `cu_ppm` of 0 is a measurement of no copper. A blank one is refused.
- A number with too many decimal places is refused, and never rounded. Zeros at its end don't count,
  so `--cutoff 0.30000` is 0.3. Nor does a point with nothing after it.
- The log's fields limit a hole to 16,777.215 m, a name to 255 bytes and a round to 65,535.
- Every column has to be there once, in any order and any case. Other columns are ignored, even if
  they share a name, and so are plain spaces and tabs around a cell.
- A row isn't empty if it has a no-break space, or a line break in quotes. An empty row above the
  header is taken for the header, unless it's a line with no characters at all.
- A table needn't end in a line break. So one that was cut short in its last cell packs, with 4000
  read as 40.
- Names of holes and rocks are compared exactly, including their case. Names that only look alike
  are different: a rock with a no-break space after it gets its own rows in `grades --by-rock`, as
  does one that an old log pads with spaces.
- In a name, these count as control characters too: marks that change the direction of text, Unicode's
  line and paragraph separators, and the private U+10FE80 to U+10FEFF. So `pack`, `pieces`,
  `grades` and `trace` refuse them, and `dump` and `compare` escape them.
- To `pack`, a name that `dump` escaped is like any other. Each `\xC4` takes four of its 255 bytes,
  and spaces around it are dropped, so names that differ only in those spaces become one.
- A line break in quotes is reported before any other mistake in a table's rows or header. A quote
  that's never closed gets the same message if a line break follows it, though no option lets it
  through.
- One record that makes no sense, such as an unknown code or a survey past the end of its hole,
  stops `pack`, `pieces`, `grades` and `trace`. `dump` and `compare` still read such a log.
- `pack` replaces a file all at once. It reads the tables before it looks at `--out`, so a bad table
  is reported first. A file that it can't read isn't replaced even if it's empty.
- `/dev/stdout` and `/dev/fd/3` are links. If the shell has sent one to an ordinary file, that file is
  judged like any other, so `--out /dev/stdout >> notes.txt` is refused.
- `grades` lists holes in the log's order, levels from the top down, and rocks by name. A level that
  no hole reaches has no row, and core with no logged rock has a blank rock.
- In `pieces`, `sample` counts from 1 within its hole, in the order that `dump` prints.
- `pieces`, `grades` and `trace` put a ' before a name that a spreadsheet would run as a formula, and
  may put quotes around every cell of a row that has a minus sign. `dump` adds no such mark.
- No name is protected from a spreadsheet's other guesses, so it may show the hole 007 as 7, and 3-12
  as a date.
