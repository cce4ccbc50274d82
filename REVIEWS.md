# Reviews

## 2027-01-07, at 3151852
Tried on the built program:
- 600 drawn tables with `--count`, in shuffled order, against worked-out totals with GeoJSON. Every
  output matched. Neighbors, the correction, areas and districts' margins passed independent checks.
- Odd cells, names, encodings and options, and files that were doubled, cut short, linked or piped.
- Tiny, flat and patterned maps, and 1,000 simulated surveys with no pattern, of which 1.5% had an area.
- 85,000 tracts in 220 MB of GeoJSON, which took 7 s and 1 GB. That many squares took a minute with the
  shuffles that the warning advises.

The maps below are grids of square tracts, with exactly 1,000 people each unless it says otherwise.

### Bugs, worst first
1. **Different districts are merged, with no warning, if the table isn't UTF-8.**
   - Input: 12 × 12, with `count_moe` 20 and `--districts side`, saved as Windows-1251. The first four
     columns of tracts are `Запад` with a count of 300, the next `Центр` with 50, and the last `Восток`
     with 175.
   - Right: as in UTF-8, where Запад is `higher` at 30% and Центр `lower` at 5%. Or refuse the file.
   - Got: exit 0, and one district `�����` of 96 tracts at 17.5%, `unclear`. In Shift-JIS, `東区` and
     `西区` merge too.
   - Windows-1252 goes wrong as well. `west` with a no-break space after it becomes a second district,
     `west�`, though NOTES.md says spaces are Unicode's. `Peñasco` is printed as `Pe�asco`, and
     `--count niños` is told that its column is missing.
2. **A boundary with no tract can get the whole file refused.**
   - Input: good files, plus a boundary `z` that the table doesn't list: a GeoJSON `Point`, a
     `GeometryCollection`, a `Polygon` of `[[]]`, or two CSV corners.
   - Right: the usual report. NOTES.md says that it's ignored, "so a state's file can serve one county".
   - Got: exit 1, "has to be a Polygon or a MultiPolygon" or "tract z has a boundary with fewer than 3
     corners".
3. **With `--count`, a district whose margins cancel exactly can get the wrong formula.** It's rare, and
   errs on the wide side.
   - Input: 4 × 1, in two districts of two, with `--count boys,girls`. Each is 250 ± 30 in every tract.
     In each district, `population_moe` is 96 and 72.
   - Right: 50.0% ±0.0%. 4 × 30² − 0.5² × (96² + 72²) is 0, and README.md uses the formula for a ratio
     only below 0. With all of those margins halved, the program does use the one for a proportion.
   - Got: ±4.2%. A table with `count_moe` worked out to 17 places gets that too, so rule 13 holds.

### For the owner to decide
These follow from the method or from a stated rule, but could mislead a reporter.

Real patterns that are missed:
- **One extreme tract anywhere can hide a plain area.** On 20 × 20 with counts of 20 ± 5, a 5 × 5 corner
  of 60 ± 5 is hot, and survives 200 of 200. Give the one tract in the opposite corner 400, as a prison
  or a campus might have, and "no part of the map stands out from chance".
- It says the same of narrow patterns. On 20 × 20 with 100 ± 20, it misses one whole column of 900, and
  a rim two tracts deep of 500.
- With 200 ± 90 in the whole east half and 100 ± 90 in the west, it says that noise would explain the
  rates. That's been settled for districts, but it's also the report's first sentence.
- An east half of 25 ± 20 beside a west of 0 ± 12, of 1,500 people each, is doubtful: 1 of 200.
- Zero parts' margins add up. With twelve columns of 0 ± 13 and 900 people, a 5 × 5 corner with 40 ± 25
  in one column is called noise. If only one zero's margin is counted, it's hot, at 200 of 200.
- One suppressed part drops its tract (the open question in NOTES.md). A hot corner of 300 and `<5`
  vanishes, though its tracts are listed as suppressed. `*****` in `population_moe` drops a tract too.

Wrong or overconfident figures, with no warning in the output:
- A table that's cut short is studied as it is. The example's first 72 rows give a new cold area, and
  move the hot one to the northeast. Nothing says that 49 boundaries went unused. A cut within the last
  cell turned a population of 1000 into 100.
- A cold area that lies wholly on the map's edge, around a hot core, is "Centered" in the `middle`.
- An area can take in ordinary tracts. Four tracts at 90%, among rates of 10% to 12%, were reported as
  six at 63.9%.
- A tract's two pieces, in CSV with no `ring` column, are joined by edges that aren't there. One with 3
  neighbors got 21. Distant GeoJSON features with the same id and no other property are joined too.
- Margins that cancel: nine tracts of 700 ± 105 in 1,000 ± 150 are 70.0% ±0.0%, but ±4.9% with ± 104.

## 2027-01-07, at 8d6a1ed
This looked where the review above didn't. The code is the same, so its three bugs still stand. Tried on
the built program, with made-up data:
- 60 small irregular maps with margins of 0, against every possible shuffle. The p-values of 519 tracts
  and 102 districts were within 0.008. Neighbors, steadied rates and Moran's I matched.
- 40 kinds of city with no pattern, 100 maps of each, mostly with true rates that are more skewed than
  those in test/cities.stet. That found bug 1. A side stood out in at most 10 of any 100.
- Odd headers, line endings, quotes, district names and GeoJSON, and extreme options and margins.
  Nothing panicked.
- A table of 2,400 columns, and 85,000 irregular tracts with up to 19 neighbors. Those tracts took 6 s,
  or 140 s with the shuffles that the warning advises.

Below, x and y count a grid's square tracts from 0, starting in the southwest.

### Bugs, worst first
1. **If a few scattered tracts are high, the side with the larger tracts gets false cold areas.** Where
   the rates are near 100%, they're false hot areas.
   - Input: 30 × 30, with `count_moe` 12. Where x < 20, a tract has 10 of 1,000 people, and elsewhere 50
     of 5,000. The nine tracts whose x and y both end in 5 have 300 of 1,000, or 1,500 of 5,000. Then add
     (x + 2y) mod 5 people to every population, so that the rates aren't all exactly equal.
   - Right: no area, by rule 5. Each side's rate is 1.29%, and every ordinary tract's is 1.00%. With
     5,000 people on both sides, the program finds none.
   - Got: "Found 0 hot areas and 1 cold area", of 241 tracts in the east, though it's called doubtful.
     Count everyone else instead, and the same tracts are a hot area.
   - Drawn maps do it too, and there it may survive every redraw. These are 30 × 30, with 4,000 to 7,000
     people in a tract, or fewer where x < 10. Each tract's true rate is drawn on its own. A full count is
     Poisson, with a margin of 0. A survey of 1 in w gives c = w × Poisson(rate × people / w), with a
     margin of 1.645 × √(w × c × (1 − c / people)), rounded, and at least 12.

     | True rates                 | Western tracts | Count   | Has an area | Has one not doubtful |
     |----------------------------|----------------|---------|-------------|----------------------|
     | 1%, but 30% in 3 of 100    | 1,500 to 3,000 | 1 in 30 |   74 of 500 |              0 of 60 |
     | the same                   | 800 to 1,600   | 1 in 15 |  192 of 500 |              1 of 60 |
     | the same                   | 800 to 1,600   | full    |  110 of 500 |              9 of 60 |
     | 0.2%, but 10% in 2 of 100  | 100 to 200     | full    |  499 of 500 |             60 of 60 |

     Rule 5 aims for 5%, and the worst that README.md admits is 13%. It says to doubt a small cold area,
     but the last row's reach 28 tracts. With the same tracts moved to random places, 4 to 12 of 500 maps
     have an area.
2. **For a tract, a shuffle that deals the very same rates isn't a tie, unless they're all one rate.** It
   takes many tracts with exactly equal rates, so real tables will seldom show it.
   - Input: bug 1's grid without the added people, and with `count_moe` 0. Give the tract at x = 22,
     y = 10 a count of 0.
   - Right: no area. Each of that tract's neighbors has one 0% and seven 1% around it, and 1.66% of all
     shuffles deal just those rates. NOTES.md says "Equal rates tie even if their scores differ", so p is
     at least 0.033, which doesn't pass the correction. With 5,000 people on both sides, there's no area.
   - Got: all eight are `cold` at p = 0.00002. They're an area at 1.0%, the rate of 890 of the 900 tracts,
     and it survives 200 of 200.

### For the owner to decide
The first three use 12 × 12 with 100 ± 20 of 1,000 people, and 400 ± 20 in the northwest 4 × 4.
- **Small gaps between boundaries can hide a plain area.** Move each tract's corners at random by up to
  0.00001, which in degrees is about a meter, and "no part of the map stands out from chance". Forty tracts
  are listed as having no neighbors, but `--snap` is only suggested if no two touch. With `--snap 0.0001`,
  the area is found.
- **A distant island can reverse "Centered".** Add one suppressed tract at x = -40, y = 40, and the
  northwest corner is called `southeast`. NOTES.md allows that, but neither the report nor README.md warns.
- A county's total, if it has a row and an outline, is studied as one more tract around the others. The
  area went from 13 tracts to 15, with no warning.
- `NA` in the districts column, which is how R writes a missing value, is tested as a district. In a count
  it means suppressed. `1`, `01` and `1.0` are three districts, and `Ward 1` with two spaces is another.
- A misspelled `population_moe`, such as `pop_moe`, makes the populations exact. The report says so, but
  `--csv` doesn't.
- These are refused with exit 1, and neither README.md nor NOTES.md says that they will be:
  - GeoJSON over 1 GiB, such as 85,000 tracts with 520 corners each.
  - A feature whose id is null, though no row could name it. That's akin to bug 2 of the review above.
  - Two unread columns such as `NAME` and `name`, as a join may leave. The message doesn't say which.
  - A last row of nothing but commas, as a spreadsheet may leave.
