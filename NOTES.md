# Notes

## Open questions
- **Which correction is meant?** The spec names none. The program holds the false discovery rate to
  5% (Benjamini–Hochberg), on two-sided tests. Bonferroni's would report fewer tracts.
- **May a count exceed its population?** A census rate is taken to be a share, so that's refused. It
  usually means that two columns were swapped.
- **Is `*****` (or -555555555) a suppressed margin?** The Census Bureau uses it for an estimate with
  no sampling error, which is rare for a tract. To be safe it's never read as zero, and its tract is
  left out. Write 0 to keep the tract.

## Rules that must always hold
1. If one tract is another's neighbor, the other is its neighbor too.
2. A tract with no neighbors is never called hot or cold.
3. A suppressed value is never read as zero.
4. Nothing is called hot or cold until it has passed the correction for the number of tracts tested.
5. Small populations and wide margins don't make a hot spot out of noise.
6. An area is connected, and all of its tracts are hot or all are cold.
7. The same data and seed give the same answer, whatever the order of the rows.
