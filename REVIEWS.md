# Reviews

## 2027-01-09, at 3deeed9
Two bugs, both of which make `pack` lose rows and exit 0. None was found in what's done with a log.

### Bug 1: two stray quotes can still swallow a row
Pack this table of samples, with the hole `A,100,-90,30` and no rocks. Both notes are ditto marks,
and the first row leaves off its blank last cell, as a hand-typed row may.

    hole,from_m,to_m,cu_ppm,limit_ppm,round,note,by
    A,0,30,1000,,1,"
    A,10,30,40000,,2,",JS

**Right:** `pack` refuses the table, as it does with `x` in place of each quote, or else keeps both
rows. Rule 9 of NOTES.md is that it never leaves out a row that has anything in it. With both rows,
`grades --height 50 --cutoff 0.3` gives 2.7000 and `ore`.

**Seen:** `pack` prints nothing and exits 0, and the retest isn't in the log. The grade is 0.1000
and `waste`, at a coverage of 100.0.

Tables of holes, rocks and surveys lose a row in the same way. So do these:
- Rocks whose rows all have the right number of cells, but with a no-break space before the `1`:
  `hole,from_m,to_m,rock,note`, then `A,0,.5,a,"`, then `A,1,2,b,"`. Rock `b` is lost.
- Samples with a stray quote in the header: `hole,from_m,to_m,cu_ppm,limit_ppm,round,"note`, then
  `A,0,5,9000,,1"`, then `A,5,9,100,,1,`. The first sample is lost.

### Bug 2: of two `--surveys` tables, the first is dropped without a word
Under the header `hole,depth_m,dip_deg`, put `DDH-1,10,-60` in one.csv and `DDH-2,10,-60` in two.csv.

    tmp/main pack example/holes.csv example/rocks.csv example/samples.csv \
      --surveys one.csv --surveys two.csv --out tmp/mine.dcl
    tmp/main grades tmp/mine.dcl --height 15 --cutoff 0.4

**Right:** `pack` exits 2, as it does for a second table of samples, or else packs both. It's common
for the last of a repeated option to win, but here that leaves out a table's rows, against rule 9.
With both surveys, level 1185 is 0.4207 and `ore`.

**Seen:** `pack` prints nothing and exits 0, and DDH-1 is taken to be straight. Level 1185 is 0.3853
and `waste`. The first table needn't even exist. And with `--out one.csv` the log replaces it, though
NOTES.md says that `--out` never replaces one of the tables.

### For the owner to decide
These follow the rules as they're written, but could mislead. The first two are new with `--cutoff`.
1. **Should core in which no copper was detected be marked as ore?** 30 m that's coded -3 with a limit
   of 10,000 ppm is 0.5000, and `ore` at a cutoff of 0.3. It's the same where that's a retest of a
   measured 20 ppm.
2. **Should a mark need some coverage?** 1 mm at 9,000 ppm and 29.999 m of lost core is `ore` at a
   cutoff of 0.3, beside a coverage of 0.0.
3. **Should a table have to end in a line break?** One that's cut short in its last cell packs, so
   4000 ppm becomes 40, and `waste`. You've accepted that before, but it now reaches surveys too, whose
   last column is the dip: -80 cut to -8 puts the end of a 30 m hole over 20 m too high.
4. **Should names that only look alike be refused?** A rock `x`, and `x` with a no-break space after
   it, get a row each, and one may be `ore` and the other `waste`. You've accepted the two rows before.

### What else was tried, with no bug found
- 1,500 random logs against a separate model that looks at each millimeter: `pieces`, `trace`, and
  `grades` in each grouping. They had ties, retests, turning and upward holes, the highest and lowest
  collars and datums, and cutoffs at a row's own grade and 1 ppm above it.
- About 100 odd tables: spellings of numbers, byte-order marks, line endings, empty rows, repeated
  headers and samples, quotes, and names like formulas. Also 22 edge values and spellings of `--cutoff`.
- A log cut at every byte, doubled, and changed in 1,500 ways under a new checksum. The readers always
  agreed, and nothing panicked. The build from before surveys refuses a log that has any, and packs the
  example to the same bytes.
- `--out` as a symbolic or hard link to a table, a folder and a full disk. `dump` piped into `pack`.
  Two `pack`s replacing a log while `grades` reads it.
- A million holes, 10 million samples, a million surveys in one hole, a million rock names and 16,384
  columns. No command took over 7 s or 1.1 GB.

## 2027-01-09, a second review, at 5acee9f
Two more bugs, both in how `pack` reads a table. The code hasn't changed since the review above, so
its two bugs are still open. The cases here use the hole `A,100,-90,30` and no rocks.

### Bug 3: ditto marks in three columns lose every other row of a sound table
Unlike bug 1, this needs no second flaw. Every row has all of its cells and sound numbers, and the
ditto marks are only in columns that `pack` ignores. Pack these samples:

    hole,from_m,to_m,cu_ppm,limit_ppm,round,lab,date,by
    A,0,10,1000,,1,ALS,2026-11-03,JS
    A,10,30,1000,,1,",","
    A,10,30,40000,,2,",","

**Right:** `pack` keeps all three rows, or refuses the table, as it does when the marks are in one
column. Rule 9 of NOTES.md is that it never leaves out a row that has anything in it. With `x` in
place of each quote, `grades --height 50 --cutoff 0.3` gives 2.7000 and `ore`.

**Seen:** `pack` prints nothing and exits 0, and the retest isn't in the log. The grade is 0.1000
and `waste`, at a coverage of 100.0.

- It happens in all four tables, with marks in three or five columns and in an even number of rows.
  Of 29 samples, 28 of them with ditto marks, 15 were packed.
- The columns needn't be side by side: rows that end in `",S1,",7,"` and `",S2,",8,"` become one.
- If one of the three is `rock`, a rock is also invented. Under `hole,from_m,to_m,rock,date,by`, the
  rows `A,10,20,",","` and `A,20,30,",","` become one rock from 10 to 20 m, whose name is a comma.

### Bug 4 (minor): a whole number is refused if it's written with just three decimal places
Pack the sample `A,0.000,30.000,4500.000,,1`, as an export with three places for each measure has it.

**Right:** it packs as 4,500 ppm, as `4500.00` would. NOTES.md says that zeros at the end of a number
don't count.

**Seen:** exit 1, with `cu_ppm: must be a whole number, on line 2`. It also refuses `0.000`, `-1.000`
and `450.000`, though `450.0`, `450.00` and `450.0000` all pack. The same goes for `limit_ppm`
and `round`. Nothing is lost. `450.000` could mean 450,000 in some countries, so the owner may prefer
to keep the refusal, and have the note and the message say why.

### For the owner to decide
Both follow NOTES.md as it's written.
1. **Should `--out` replace a file that isn't a log?** If `--surveys` is left off by a slip, as in
   `pack holes.csv rocks.csv samples.csv --out surveys.csv`, the table of surveys is replaced by a
   log, with exit 0. Only the tables that the same run reads are protected.
2. **Should a real note of two lines stop `pack`?** A rock with the properly quoted note
   `veins at 2, 4, 7, 9 m`, and `qz, py` on its second line, is refused. The message says to look for
   a stray quote, though there's none, and the table packs only once the note is reworded.

### What else was tried, with no bug found
- 4,000 random tables of all four kinds, built from known rows. They had shuffled columns, mixed line
  endings, byte-order marks, padded quotes, empty rows, and notes and headings of several lines. Each
  came back from `dump` exactly, or was refused at the line of the mistake that was put in it.
- 35 spellings of numbers in each of four columns, such as exponents, other scripts' digits and
  overflows. None was read as a wrong value.
- Options that are abbreviated, negated or empty, and values for `--allow-upward`, which are all
  refused. The last of a repeated `--height`, `--cutoff`, `--table` or `--out` counts.
- 120 `pack`s that were sent SIGINT, SIGTERM, SIGHUP or SIGKILL. The log was always the old one or the
  new one, and no stray file remained.
- Full and closed output for every report. `--out` as a device, a name of 255 bytes or one that isn't
  UTF-8, and a table by way of /dev/stdin. Running through a link, and without main.foreign.
- Old logs with blank names, terminal codes or another log in a name, and 16 names like formulas or
  their escapes, which all stayed apart in `grades --by-rock`.
- Tables made to be slow: cells of millions of spaces, quotes, digits or lines, 300,000 columns,
  500,000 empty rows among full ones, and a million nested retests. No command took over 2 s.
