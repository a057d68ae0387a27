# Notes

## Open questions
None.

## Rules that must always hold
1. Each millimeter of core counts exactly once. A hole's pieces add up to its length with no gap and
   no overlap, and each millimeter counts toward the one level of the pit that it lies in. Surveys
   change only that level, and never its rock or its sample.
2. Lost or untested core never counts as zero copper. It lowers the coverage, and never the grade.
3. A retest replaces an earlier result only over the depths that it covers.
4. A grade is weighted by length along the hole, and not by height or density. The lengths beside it
   account for all of the core.
5. A path has no jumps and gathers no rounding: surveys that all repeat a hole's own dip change no
   piece and no grade.
6. A cutoff only adds its column, and changes no row, no figure and no order. Its mark, `ore` or
   `waste`, never disagrees with the grade that's printed beside it.
7. The new reader finds just what the old one does, and a damaged log never yields a grade.
8. Every old log still opens, and gives the same answers. A log with no surveys has the older layout,
   `DCL1`, byte for byte. A program from before surveys refuses a log that has any.
9. Two different names that aren't UTF-8, or that have control characters, never come out of `dump`
   alike.
10. `pack` leaves nothing out. It reads every table that the command line names, and each line after
    a header that has anything in a cell becomes exactly one record, or its table is refused. Under
    `--allow-line-breaks`, the quotes say where a row ends, so that goes for each row and not each line.
11. `pack` never saves a hole or a survey that goes upward, unless `--allow-upward` was given.
12. `pack` never replaces a file that has anything in it and doesn't begin as a log does.

## Other rules that a user would notice
**Tables**
- Every column has to be there once, in any order and any case. Other columns are ignored, even if
  they share a name, and so are plain spaces and tabs around a cell.
- A row isn't empty if it has a no-break space, or a line break in quotes. An empty row above the
  header is taken for the header, unless it's a line with no characters at all.
- A table needn't end in a line break. So one that was cut short in its last cell packs, with 4000
  read as 40.
- A line break in quotes is reported before any other mistake in a table's rows or header. A quote
  that's never closed gets the same message if a line break follows it.

**Numbers**
- A number with too many decimal places is refused, and never rounded. Zeros at the end of any number
  don't count, so `--cutoff 0.30000` is 0.3. Nor does a point with nothing after it.
- The log's fields limit a hole to 16,777.215 m, a name to 255 bytes and a round to 65,535.
- A dip above 90 is refused with or without `--allow-upward`.
- A `cu_ppm` of 0 is a measurement of no copper. A blank one is refused.
- A coarse detection limit counts like any other. A retest that's coded -3 with a limit of 10,000 ppm
  turns a measured 20 ppm into 5,000, which is `ore` at a cutoff of 0.3.

**Names**
- Names of holes and rocks are compared exactly, including their case. Names that only look alike
  are different: a rock with a no-break space after it gets its own rows in `grades --by-rock`, as
  does one that an old log pads with spaces.
- In a name, these count as control characters too: marks that change the direction of text, Unicode's
  line and paragraph separators, and the private U+10FE80 to U+10FEFF. So `pack`, `pieces`,
  `grades` and `trace` refuse them, and `dump` and `compare` escape them.
- When `pack` reads a name that `dump` escaped, each `\xC4` takes four of its 255 bytes. Spaces around
  it are dropped, so names that differ only in those spaces become one.

**Saving a log**
- `pack` replaces a file all at once. It reads the tables before it looks at `--out`, so a bad table
  is reported first.
- `/dev/stdout` and `/dev/fd/3` are links. If the shell has sent one to an ordinary file, that file is
  judged like any other, so `--out /dev/stdout >> notes.txt` is refused.

**Reports**
- A level includes its floor, so a horizontal hole that runs along a floor is in the level above it.
- A survey that's replaced is still checked, kept in the log, dumped and counted by `compare`. A
  hole's own dip is still checked when a survey replaces it, and `if_straight_m` still uses it.
- `grades` lists holes in the log's order, levels from the top down, and rocks by name. Core with no
  logged rock has a blank rock.
- In `pieces`, `sample` counts from 1 within its hole, in the order that `dump` prints.
- `pieces`, `grades` and `trace` put a ' before a name that a spreadsheet would run as a formula, and
  may put quotes around every cell of a row that has a minus sign. `dump` adds no such mark. A
  spreadsheet may still show the hole 007 as 7, and 3-12 as a date.
