# Notes

## Open questions
There are none.

## Rules that must always hold
1. If one tract is another's neighbor, the other is its neighbor too.
2. A tract with no neighbors is never called hot or cold.
3. A suppressed value is never read as zero, in a tract, a total, a district or its rest. With
   `--count`, any suppressed part or margin, even a zero's, suppresses its tract.
4. Nothing is called hot or cold until it has passed the correction for the number of tracts tested.
5. Small populations, wide margins and a few extreme tracts don't make areas out of noise. The aim is
   that at most 5% of maps with no pattern show an area. README.md gives the cities that miss it, and
   their tests mustn't be loosened.
6. An area is connected, and all of its tracts are hot or all are cold.
7. An area is called doubtful exactly when it survives no more than half of the redraws.
8. The same data and seed give the same answer, whatever the order of the rows, or of the names in
   `--count`.
9. With `--count`, the answer is that of a table with the totals and their margins already worked out.
10. GeoJSON features are never studied as one tract, whatever their order in the file, unless they all
    have the same `GEOID` or agree in every property.
11. A boundary that the table doesn't list never changes the answer.
12. A district is higher (or lower) only if its rate is above (or below) the rest's, and its p-value
    passed the correction for the number of districts tested.
13. Naming districts changes no tract's label, no area and no survival.
14. Districts with different names are never studied as one.

## Other rules

### The table
- These mean suppressed, in either case: a blank, `-`, `.`, `*`, `**`, `***`, `*****`, `N`, `X`, `(X)`,
  `S`, `(S)`, `D`, `(D)`, `NA`, `N/A`, `#N/A`, `NaN`, `null`, `none`, `suppressed`, anything that
  starts with `<`, and the codes -222222222, -333333333, -555555555, -666666666, -888888888 and
  -999999999. Any other text or negative number is refused, and so is `1,234`.
- `*****` and -555555555 are suppressed though the Bureau uses them for an estimate with no sampling
  error. Write 0 to keep such a tract.
- Counts and populations are whole numbers, though `12.0` will do. No number may be over 10 billion.
- A count above its population is refused, since a rate is taken to be a share.
- With `--count`, every cell is held to those rules, even beside a suppressed one, and so are the total
  and its margin. A total with a suppressed part is refused if its other parts exceed the population.
- Case and spaces are Unicode's, in `--count`, in `--districts` and in districts' names. So `niños,NIÑOS`
  names a column twice. The districts `Évry` and `évry` are refused, as are two ways of encoding the
  same accent.
- An id or a district's name is checked even if its tract is suppressed or has no people.
- In a message, a byte that isn't UTF-8 is shown with its number, as in `�[f1]`.
- If an option such as `--count` is given twice, the second replaces the first.

### The boundaries
- A tract with an estimate and no boundary is refused, since its id is probably misspelled.
- A listed tract's bad boundary is refused even if the tract is suppressed or has no people. So is its
  id on features of different tracts, even if one has no geometry. Of several such ids, the first in
  order of id is named.
- GeoJSON of 1 GiB or more is refused.
- A corner with a blank tract is refused, and so is an item of `features` that isn't an object.
- An id or a `GEOID` that's null or blank counts as none. Properties agree if they have the same names
  and values, in any order, so `1` agrees with `1.0`, but a null doesn't agree with a missing property.

### The statistics
- A tract that's suppressed or has no people takes no part. It isn't in the overall rate or the
  shuffles, and isn't anyone's neighbor, so a tract that touches only such tracts has no neighbors.
- A tract with no neighbors counts in the overall rate and the shuffles, but not in the number of tests.
- A margin is moved to the overall rate only as far as the table's margins are seen to grow with
  their counts, so fixed margins stay about as they are. A count within 3 of nobody or of everybody
  gets at least a third of the usual variance for its population, even if its margin is 0.
- The pull toward the overall rate is set for the whole map. So if the rest of it is very even, a hot
  or cold tract's steadied rate in `--csv` may be close to the overall rate, or equal to it.
- A map is all noise if its rates differ no more than the published margins, or the moved ones, would
  explain. That has to be so of the map as a whole, and also of each tract taken with its neighbors, so
  an enclave among zeros is found. On such a map, every steadied rate is the overall rate, every score
  is zero, nothing is hot or cold, and every district that's tested is unclear, with a p-value of 1.
- Tracts are shuffled over the whole map, whatever their precision. Surroundings have to beat their own
  noise only where extreme tracts dominate the map.
- A shuffle that ties with the real map counts against the finding. For a tract, equal rates tie,
  whatever their scores, only where a shuffle deals all its neighbors their highest rate, or their
  lowest for the low tail. A district ties in that way too, and also with the same mix of rates.
- A tract is extreme if it's over 5 standard deviations from the ordinary tracts, which are at least
  four fifths of the map. Extreme tracts dominate if they have over half of the sum of the squares of
  those distances, and then they raise the p-values of districts as well as of tracts.
- A redrawn rate is normal, with its published margin, and is held between 0 and 1. Every redraw keeps
  the real map's shuffles, and its ordinary rate and variances, so with margins of zero an area always
  survives.
- With `--count`, a district's margins that cancel exactly may still get the formula for a ratio, since
  a total's margin is kept to about 16 digits.

### The output
- A rate or an area's margin has one decimal place, or as many as it takes to show two digits of its
  distance from 0% or 100%, up to 100 places. A margin may be over 100%.
- For "Centered", the map reaches to its outermost centers. Suppressed tracts with boundaries count and
  join others, within `--snap`, but those with no people do neither. It takes x to grow eastward and y
  northward. A map in degrees may cross the 180th meridian, though two tracts that meet only at 180 and
  -180 don't touch.
- In `--csv`, an id or a district's name that a spreadsheet would run as a formula gets a `'` before it.
- A district whose tracts all have no people has a row, with `0 of 0` tracts.
- Districts are tested and listed even if no two tracts touch, when the report begins "Nothing could be
  tested".
