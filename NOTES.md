# Notes

## Open questions
SPEC.md is a brief, so these were decided without the owner.

1. **What is "too little copper to measure" worth?** It counts as half of the sample's detection
   limit, as is usual in mining. Reports show how much length was counted that way.
2. **Can a retest that's coded lost or untested erase an earlier result?** No. It has no result, so
   the earlier one stands.
3. **Which of two overlapping samples of the same round counts?** The one that's later in the log.
   They aren't averaged, and the log isn't refused.
4. **What does "compares raw intervals" compare?** What the old C reader and the new reader find in
   the same log, before any code or overlap is interpreted.
5. **Do holes bend, and do a pit's steps differ in height?** Neither. A hole has one dip, and a run
   has one step height.
6. **Which codes and which file layout?** None were given, so legacy/dcl.h defines them.

## Rules that must always hold
1. The pieces of a hole add up exactly to its length in millimeters, with no gap and no overlap.
2. Lost or untested core never counts as zero copper. It lowers the coverage, and never the grade.
3. A retest replaces an earlier result only over the depths that it covers.
4. Each millimeter of core counts toward the one level of the pit that it lies in.
5. A grade is weighted by length, and the lengths beside it account for all of the core.
6. The new reader finds just what the old one does, and a damaged log never yields a grade.
