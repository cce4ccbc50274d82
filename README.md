# Census Hot Spot Check

Before you write that a problem is concentrated on the east side, you need to know whether the pattern
could be chance. `hotspots` is a command that tests whether high or low census rates really cluster on
the map, allowing for small populations and margins of error. It lists the hot and cold areas that it
finds, and says how often each survives when the estimates are redrawn within their margins.

It can miss a real area, and it can report a false one, so read [its limits](#limits) before you publish.

## What you supply
You need two files, and example/ has both for a made-up city.

**The table of tracts** is a CSV file with the columns `tract`, `count`, `population`, `count_moe` and, if
you have it, `population_moe`. Other columns, such as `side` here, are read only if you ask:

    tract,count,population,count_moe,population_moe,side
    0101,282,3343,148,347,west

The `_moe` columns are margins of error at 90% confidence, as the Census Bureau publishes them. Leave a
suppressed value blank, or keep the Bureau's mark or code, and its tract is listed as not tested. Save
the table as UTF-8, since an id or a district's name that isn't, or that already holds `�`, is refused.
Columns that aren't read may be in any encoding.

**The boundaries** may be GeoJSON, with each tract's id in `GEOID` or in the property that you name with
`--id-property`. Or they may be a CSV file with a row for each corner, in order around the tract:

    tract,x,y
    0101,-89.7003,39.7402
    0101,-89.6878,39.7382

If a tract has several pieces or a hole, tell them apart in a `ring` column. GeoJSON features that share
an id are pieces of one tract if they all have the same `GEOID`, or agree in every property. Otherwise,
if your table lists that id, the file is refused. That happens with `TRACTCE` in a file of several
counties, so use full GEOIDs or one county's file.

A boundary that your table doesn't list is ignored, whatever its shape, so a state's file can serve one
county. A feature with no id is ignored too, unless none has one.

## Finding hot and cold areas
Build the command, and run it on the example:

    stet release -o out/hotspots
    out/hotspots example/tracts.csv example/corners.csv

Its report ([in full](example/report.txt)) begins:

    Found 1 hot area and 1 cold area.
    Tested 117 tracts. The overall rate is 16.0%.

    Area    Centered   Tracts  Population   Rate  Margin    Survives
    hot 1   east           16      55,009  28.5%   ±1.3%  200 of 200
    cold 1  northwest      16      60,358   5.3%  ±0.72%  200 of 200

    hot 1: 0311, 0410, 0411, 0412, 0509, 0510, 0511, 0512, 0609, 0610, 0611, 0612,
      0710, 0711, 0712, 0811

Each tract of an area is high (or low) among surroundings that are too high (or low) to be chance, so
an area may be a single tract.

- *Centered* is the ninth of the map that holds the mean of the area's tract centers. If one group of
  touching tracts holds at least nine in ten of them all, that group alone is the map, and an area beyond
  it gets the nearest ninth.
- *Margin* is the 90% margin of error of the area's rate, in percentage points.
- *Survives* counts the redraws in which more than half of the area's tracts kept their label.

An area that survives no more than half of the redraws is still counted and listed, but don't build a
story on it. The report names it under "Tested":

    Doubtful, lost in half or more of the redraws: hot 2, cold 1

Add `--csv` to get a row for each tract, with its label, steadied rate, Moran's I, uncorrected p-value
and survival:

    out/hotspots example/tracts.csv example/corners.csv --csv

There, an `outlier` is a low tract among high ones, or the reverse. `--help` lists the other options.
The exit code is 1 for a mistake in the data, 2 for a wrong option or an unreadable file, and 3 if the
output couldn't be written. A map of 85,000 tracts takes under 10 seconds on four cores.

## Asking about your own districts
To ask whether it's concentrated on the east side, put each tract's district in a column of the tracts
table, or a blank for none, and name that column:

    out/hotspots example/tracts.csv example/corners.csv --districts side

The report ([in full](example/districts.txt)) gains:

    Districts, each against the rest of the map (3 tested):
    District  Finding    Tracts   Rate  Margin   Rest  Margin  Of people  Of count
    east      higher   39 of 40  23.2%  ±0.79%  12.5%  ±0.46%      32.5%     47.2%
    middle    lower    38 of 39  14.4%  ±0.70%  16.8%  ±0.50%      34.3%     30.8%
    west      lower    40 of 40  10.2%  ±0.61%  18.8%  ±0.53%      32.8%     21.0%

The *rest* is every other tract with an estimate, even one in no district. So the middle is `lower`
here because its rest includes the east. A district is `unclear` if its difference could be chance. It's
`not tested` if it has fewer than two estimates, or no rest, or if half or more of its tracts are
suppressed. *Tracts* gives those with estimates, of those plus the suppressed, which are in no other
figure. The last two columns are its shares of the map's population and count.

With `--csv` too, you get a row for each district in place of the tracts, with its uncorrected p-value.
On four cores, 3,000 tracts in 100 districts take about a second, and 85,000 in two halves about 20.

## Adding up several columns
If your count is spread over several columns of the table, name them in any order or case, as in
`--count boys,girls`.

Each needs its margin in a column of the same name with `_moe` added, such as `boys_moe`. A tract's
count is their total, and its margin is the root of the sum of the squares of theirs, unrounded. Of
the parts whose count is zero, only the largest margin goes in, once. So 0 ± 12, 0 ± 15 and 40 ± 20 make
40 ± 25. Areas and districts still add up all of their tracts' margins. `count` and `count_moe` are not
read, unless you name `count`. It works with `--csv` and `--districts`.

If any of a tract's parts or their margins is suppressed, so is the tract. A spreadsheet's SUM would
count that part as zero, and make the rate look lower than it may be.

## Limits

### Real patterns that it can miss
- **A few extreme tracts, such as prisons, can hide a real area.** In one trial, 60 surveys of 196 tracts
  were drawn with an east of 9% against 3%, and three other tracts at 60%. None had a hot area in the
  east. With those three counts left blank, 58 had one. `--districts` found the east in all 60, with no
  blanks. Even one extreme tract can hide an area, so try both ways if your map has any.
- On a map with extreme tracts, a faint area among noisy tracts is often missed.
- A narrow strip of high or low tracts can be missed.
- Small gaps between boundaries can hide an area. If many tracts are listed as having no neighbors, try a
  larger `--snap`, which is the widest gap that counts as touching, in the map's units.
- If noise would explain all of the tracts' differences, no district is higher or lower, even one whose
  gap from the rest is well beyond their margins.

So finding no area doesn't show that there's none, and `unclear` doesn't show that there's no difference.

### Findings to doubt
- Doubt a small cold area when the thing counted is rare, and the tracts differ greatly in size or in
  their margins. Doubt a district that only just passes on such a map too.
- Doubt an area of small tracts if about a quarter of the map is far from the rest.
- The "Doubtful" line is only a guide. Some false areas escape it, and some real ones are on it.
- A district that's drawn after seeing the rates proves nothing, since a line around the high tracts of
  any map will look higher. Choose your districts first, or use ones that someone else drew.
- Margins that nearly cancel make a rate look more exact than it is, since the Bureau's formula for a
  proportion takes a share of the population's margin away from the count's. By it, 700 ± 105 of
  1,000 ± 150 is exactly 70%, though with ± 104 it's 70% ± 15 points. That goes for a tract in the tests
  and the redraws, as well as for an area's margin.
- If no group of touching tracts holds nine in ten of them, distant tracts stretch the map. "Centered"
  can then call the city's northwest corner `southeast`.

### Mistakes in your files
These aren't caught:
- A table that's cut short is studied as it is. So is a county's total, if it has a row and an outline.
- A misspelled `population_moe` makes the populations exact. The report says so, but `--csv` doesn't.
- In the column of districts, `NA` is a district's name. Use a blank for none.
- Two tracts with the same id are joined if the GeoJSON has nothing to tell them apart, or if the
  boundaries are CSV.

These look harmless, but are refused:
- A row of bare commas, which a spreadsheet may leave at the end, counts as a tract with a blank id.
- Two columns may not have names that differ only in case, such as `NAME` and `name`, even if neither
  is read.

### Measured false alarms
These come from made-up maps of 900 tracts with no pattern, whose west side has small populations or
wide margins (test/cities.stet). The aim is that at most 5% show an area. In eight kinds of city, at
most 3% of 2,000 maps do. In five others, 6% to 13% do, and it's mostly a cold one. In four of those a
western tract expects a count of 3 to 5, and in the fifth the west's margins are five times the rest's.

Districts are measured on the same maps, with 9,999 shuffles. A false alarm is a map with any district
that's higher or lower:

| Districts                     | In ten kinds of city | In the other three  |
|-------------------------------|----------------------|---------------------|
| The noisy west, and the east  | at most 3.7%         | 5.1%, 6.1% and 6.3% |
| 36 square blocks of 25 tracts | at most 4.9%         | 6.3%, 9.0% and 9.7% |

The two worst are cities where a western tract expects a count of 3 to 5. In the other misses, the
west's rates have margins several times the rest's.

Six more cities have scattered tracts far above the rest, and 4,000 to 7,000 people in a tract except
in the west (test/extreme_cities.stet). These are the shares of 2,000 maps with a false area, or with a
false district. They're the same when everyone else is counted instead.

| True rates                    | Western tracts | Count   | An area | A side | A block |
|-------------------------------|----------------|---------|---------|--------|---------|
| 1%, but 30% in 3 of 100       | 1,500 to 3,000 | 1 in 30 |    0.8% |   5.4% |    4.8% |
| the same                      | 800 to 1,600   | 1 in 15 |    0.4% |   4.7% |    2.9% |
| the same                      | 800 to 1,600   | full    |    0.2% |   5.1% |    2.4% |
| 0.2%, but 10% in 2 of 100     | 100 to 200     | full    |    0.3% |   5.0% |    2.1% |
| about 1%, but 30% in 3 of 100 | 800 to 1,600   | full    |    0.7% |   5.3% |    4.2% |
| 1%, but 30% in 25 of 100      | 800 to 1,600   | full    |    8.5% |   5.6% |    5.0% |

The last one misses the aim, since no more than about a fifth of a map's tracts can count as extreme.
In the first four, a real 5 × 5 block at the high rate, or at 0%, is found in at least 95% of maps. The
exception is 0% among the tracts of 100 to 200 people, most of which are zero anyway.

## The method
1. Tracts are neighbors if a corner of one is on the boundary of the other, to within `--snap`.
2. Each rate is pulled toward the overall rate, the more so the smaller its population and the wider
   its margin (empirical Bayes). Its score is the difference that's left, in its own standard
   deviations (Assunção and Reis). Margins grow with the count, so each is first moved to what it
   would have been at the overall rate. Otherwise a count that's low by luck would look precise.
3. Each tract's local Moran statistic, which measures how alike it and its neighbors are, is compared in
   both directions with 99,999 shuffled maps. A shuffle that ties counts against the tract, so a patch
   of zeros isn't cold if most of the map is zero too.
   If a few extreme tracts account for most of the map's variation, a p-value is also at least the
   chance that noise would put the other neighbors so far from the ordinary tracts' rate, or all those
   within two steps if that's less likely. With two or more extreme neighbors, the shuffles decide.
4. The p-values are corrected to a false discovery rate of 5% (Benjamini and Hochberg). So on average,
   up to about 1 in 20 of the tracts that pass may still be chance.
5. Hot tracts that touch form an area, as do cold ones. Steps 2 to 4 are repeated on 200 redraws.
6. An area's counts are added up, and so are its populations. Each sum's margin is the root of the sum
   of the squares of its tracts' published margins. The two are combined by the Bureau's formula for a
   proportion, or by its formula for a ratio where that would take the root of a negative number.
7. A district's p-value is the larger of two. One compares the sum of its scores with as many tracts
   dealt from the whole map, and the other compares its gap from the rest with their two margins, which
   are worked out as an area's is. Districts are corrected apart from the tracts, and aren't redrawn.
   If noise would explain all of the tracts' differences, every score is zero and none stands out.
   Where extreme tracts dominate, a district with none has to differ from the ordinary rate by more
   than noise too, unless it's so large that having none is itself unlikely.

## What's proved, and what's tested
These rules are proved for every input, of any run that gives an answer. The proofs start from the
table's cells and end at the findings. Splitting a file into rows and cells, finding its columns, and
printing the report or `--csv` are only tested.

- Being neighbors is mutual. Finding which boundaries touch is only tested.
- A tract with no neighbors is never labeled hot or cold, and is in no area.
- A blank, a mark or a negative code is never read as zero. A tract is studied exactly when it has
  people, and its counts, population and margins are all written as numbers. With no `population_moe`
  column, that margin is 0.
- With `--count`, a tract's count is the total of its cells in those columns. The total's margin is only
  tested. It's also only tested that the order of the names doesn't matter, and that you'd get the same
  answer by working out the totals yourself.
- A hot tract's rate is above the overall rate, and its surroundings are high: its neighbors' scores add
  up to more than zero. A cold tract is the reverse. A score is positive only if its rate is above the
  overall rate, and negative only if it's below. The overall rate and a score's size are only tested.
- Every tract in an area has passed the correction, for the number of tracts that have neighbors. Its
  p-value is twice the share of maps, shuffled or real, with surroundings as high or as low, whichever
  is rarer. Counting those maps, and raising the count for ties or extreme tracts, is only tested.
- The correction turns away no tract that it could pass. One that passes is hot if its score is positive
  and its surroundings are high, both against the overall rate and against the shuffles. Cold is the
  reverse. Where those two disagree, a tract is neither, however small its p-value.
- Each area is connected, and is all hot or all cold, and every hot or cold tract is in one. That two
  areas never overlap, or touch with the same label, is only tested.
- The check for mixed-up GeoJSON refuses exactly when features of different tracts share an id from your
  table, whatever their order. Giving that check the features and ids, and telling which tract a feature
  belongs to, are only tested.
- A district is higher (or lower) only if its rate is above (or below) the rest's, and its p-value
  passed the correction for the number of districts tested. Working out and rounding that p-value are
  only tested, and so is that a district which passes is always called higher or lower.
- A district's count and population add up just its tracts with estimates, and its rest's add up all
  the others with estimates, so a suppressed value is never a zero in either. It's `not tested` exactly
  when it has fewer than two estimates, or no rest, or half or more of its tracts are suppressed.
  Reading which district a tract is in, counting the suppressed tracts, and giving every district its
  row, in order, are only tested.

These are only tested too:
- Boundaries and options are read, rates are steadied and redrawn, and doubtful areas are named as
  described above. The geometry, the shuffles, the redraws and the areas' margins are each compared with
  a plain version.
- A boundary that the table doesn't list changes nothing, and a few islands don't move "Centered".
- The same seed gives the same answer, whatever the order of the tracts.
- Naming districts changes no label, area or survival. Those with different names stay apart.
- A plain enclave is found on a map that's otherwise even.
- Noise seldom makes an area or a district stand out, as [measured above](#measured-false-alarms). The
  ordinary tests try ten of those cities, and slow/false_alarms.stet tries all nineteen.

Indexes and sums that aren't proved safe are checked as the program runs, as is that every score is
finite. It stops if such a check fails.

To check all of this, run `stet prove --thorough` and then `stet test --thorough --scripts`.
