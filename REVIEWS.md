# Reviews

## 2027-01-09, at 3deeed9
Two bugs, both of which make `pack` lose rows and exit 0. None was found in what's done with a log.

### Bug 1: two stray quotes can still swallow a row
Pack this table of samples, with the hole `A,100,-90,30` and no rocks. Both notes are ditto marks,
and the first row leaves off its blank last cell, as a hand-typed row may.

    hole,from_m,to_m,cu_ppm,limit_ppm,round,note,by
    A,0,30,1000,,1,"
    A,10,30,40000,,2,",JS

**Right:** `pack` refuses the table, as it does with `x` in place of each quote, or else keeps both
rows. Rule 9 of NOTES.md is that it never leaves out a row that has anything in it. With both rows,
`grades --height 50 --cutoff 0.3` gives 2.7000 and `ore`.

**Seen:** `pack` prints nothing and exits 0, and the retest isn't in the log. The grade is 0.1000
and `waste`, at a coverage of 100.0.

Tables of holes, rocks and surveys lose a row in the same way. So do these:
- Rocks whose rows all have the right number of cells, but with a no-break space before the `1`:
  `hole,from_m,to_m,rock,note`, then `A,0,.5,a,"`, then `A,1,2,b,"`. Rock `b` is lost.
- Samples with a stray quote in the header: `hole,from_m,to_m,cu_ppm,limit_ppm,round,"note`, then
  `A,0,5,9000,,1"`, then `A,5,9,100,,1,`. The first sample is lost.

### Bug 2: of two `--surveys` tables, the first is dropped without a word
Under the header `hole,depth_m,dip_deg`, put `DDH-1,10,-60` in one.csv and `DDH-2,10,-60` in two.csv.

    tmp/main pack example/holes.csv example/rocks.csv example/samples.csv \
      --surveys one.csv --surveys two.csv --out tmp/mine.dcl
    tmp/main grades tmp/mine.dcl --height 15 --cutoff 0.4

**Right:** `pack` exits 2, as it does for a second table of samples, or else packs both. It's common
for the last of a repeated option to win, but here that leaves out a table's rows, against rule 9.
With both surveys, level 1185 is 0.4207 and `ore`.

**Seen:** `pack` prints nothing and exits 0, and DDH-1 is taken to be straight. Level 1185 is 0.3853
and `waste`. The first table needn't even exist. And with `--out one.csv` the log replaces it, though
NOTES.md says that `--out` never replaces one of the tables.

### For the owner to decide
These follow the rules as they're written, but could mislead. The first two are new with `--cutoff`.
1. **Should core in which no copper was detected be marked as ore?** 30 m that's coded -3 with a limit
   of 10,000 ppm is 0.5000, and `ore` at a cutoff of 0.3. It's the same where that's a retest of a
   measured 20 ppm.
2. **Should a mark need some coverage?** 1 mm at 9,000 ppm and 29.999 m of lost core is `ore` at a
   cutoff of 0.3, beside a coverage of 0.0.
3. **Should a table have to end in a line break?** One that's cut short in its last cell packs, so
   4000 ppm becomes 40, and `waste`. You've accepted that before, but it now reaches surveys too, whose
   last column is the dip: -80 cut to -8 puts the end of a 30 m hole over 20 m too high.
4. **Should names that only look alike be refused?** A rock `x`, and `x` with a no-break space after
   it, get a row each, and one may be `ore` and the other `waste`. You've accepted the two rows before.

### What else was tried, with no bug found
- 1,500 random logs against a separate model that looks at each millimeter: `pieces`, `trace`, and
  `grades` in each grouping. They had ties, retests, turning and upward holes, the highest and lowest
  collars and datums, and cutoffs at a row's own grade and 1 ppm above it.
- About 100 odd tables: spellings of numbers, byte-order marks, line endings, empty rows, repeated
  headers and samples, quotes, and names like formulas. Also 22 edge values and spellings of `--cutoff`.
- A log cut at every byte, doubled, and changed in 1,500 ways under a new checksum. The readers always
  agreed, and nothing panicked. The build from before surveys refuses a log that has any, and packs the
  example to the same bytes.
- `--out` as a symbolic or hard link to a table, a folder and a full disk. `dump` piped into `pack`.
  Two `pack`s replacing a log while `grades` reads it.
- A million holes, 10 million samples, a million surveys in one hole, a million rock names and 16,384
  columns. No command took over 7 s or 1.1 GB.
