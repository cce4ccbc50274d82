# Reviews

## 2027-01-07, at 3151852
Tried on the built program:
- 600 drawn tables with `--count`, in shuffled order, against worked-out totals with GeoJSON. Every
  output matched. Neighbors, the correction, areas and districts' margins passed independent checks.
- Odd cells, names, encodings and options, and files that were doubled, cut short, linked or piped.
- Tiny, flat and patterned maps, and 1,000 simulated surveys with no pattern, of which 1.5% had an area.
- 85,000 tracts in 220 MB of GeoJSON, which took 7 s and 1 GB. That many squares took a minute with the
  shuffles that the warning advises.

The maps below are grids of square tracts, with exactly 1,000 people each unless it says otherwise.

### Bugs, worst first
1. **Different districts are merged, with no warning, if the table isn't UTF-8.**
   - Input: 12 × 12, with `count_moe` 20 and `--districts side`, saved as Windows-1251. The first four
     columns of tracts are `Запад` with a count of 300, the next `Центр` with 50, and the last `Восток`
     with 175.
   - Right: as in UTF-8, where Запад is `higher` at 30% and Центр `lower` at 5%. Or refuse the file.
   - Got: exit 0, and one district `�����` of 96 tracts at 17.5%, `unclear`. In Shift-JIS, `東区` and
     `西区` merge too.
   - Windows-1252 goes wrong as well. `west` with a no-break space after it becomes a second district,
     `west�`, though NOTES.md says spaces are Unicode's. `Peñasco` is printed as `Pe�asco`, and
     `--count niños` is told that its column is missing.
2. **A boundary with no tract can get the whole file refused.**
   - Input: good files, plus a boundary `z` that the table doesn't list: a GeoJSON `Point`, a
     `GeometryCollection`, a `Polygon` of `[[]]`, or two CSV corners.
   - Right: the usual report. NOTES.md says that it's ignored, "so a state's file can serve one county".
   - Got: exit 1, "has to be a Polygon or a MultiPolygon" or "tract z has a boundary with fewer than 3
     corners".
3. **With `--count`, a district whose margins cancel exactly can get the wrong formula.** It's rare, and
   errs on the wide side.
   - Input: 4 × 1, in two districts of two, with `--count boys,girls`. Each is 250 ± 30 in every tract.
     In each district, `population_moe` is 96 and 72.
   - Right: 50.0% ±0.0%. 4 × 30² − 0.5² × (96² + 72²) is 0, and README.md uses the formula for a ratio
     only below 0. With all of those margins halved, the program does use the one for a proportion.
   - Got: ±4.2%. A table with `count_moe` worked out to 17 places gets that too, so rule 13 holds.

### For the owner to decide
These follow from the method or from a stated rule, but could mislead a reporter.

Real patterns that are missed:
- **One extreme tract anywhere can hide a plain area.** On 20 × 20 with counts of 20 ± 5, a 5 × 5 corner
  of 60 ± 5 is hot, and survives 200 of 200. Give the one tract in the opposite corner 400, as a prison
  or a campus might have, and "no part of the map stands out from chance".
- It says the same of narrow patterns. On 20 × 20 with 100 ± 20, it misses one whole column of 900, and
  a rim two tracts deep of 500.
- With 200 ± 90 in the whole east half and 100 ± 90 in the west, it says that noise would explain the
  rates. That's been settled for districts, but it's also the report's first sentence.
- An east half of 25 ± 20 beside a west of 0 ± 12, of 1,500 people each, is doubtful: 1 of 200.
- Zero parts' margins add up. With twelve columns of 0 ± 13 and 900 people, a 5 × 5 corner with 40 ± 25
  in one column is called noise. If only one zero's margin is counted, it's hot, at 200 of 200.
- One suppressed part drops its tract (the open question in NOTES.md). A hot corner of 300 and `<5`
  vanishes, though its tracts are listed as suppressed. `*****` in `population_moe` drops a tract too.

Wrong or overconfident figures, with no warning in the output:
- A table that's cut short is studied as it is. The example's first 72 rows give a new cold area, and
  move the hot one to the northeast. Nothing says that 49 boundaries went unused. A cut within the last
  cell turned a population of 1000 into 100.
- A cold area that lies wholly on the map's edge, around a hot core, is "Centered" in the `middle`.
- An area can take in ordinary tracts. Four tracts at 90%, among rates of 10% to 12%, were reported as
  six at 63.9%.
- A tract's two pieces, in CSV with no `ring` column, are joined by edges that aren't there. One with 3
  neighbors got 21. Distant GeoJSON features with the same id and no other property are joined too.
- Margins that cancel: nine tracts of 700 ± 105 in 1,000 ± 150 are 70.0% ±0.0%, but ±4.9% with ± 104.
