# Notes

## Open questions
- Is it right that extreme tracts raise districts' p-values too? The ticket on false areas names only
  areas, but the same fault gave a false district in up to 36% of its maps, so today they do.

## Rules that must always hold
1. If one tract is another's neighbor, the other is its neighbor too.
2. A tract with no neighbors is never called hot or cold.
3. A suppressed value is never read as zero.
4. Nothing is called hot or cold until it has passed the correction for the number of tracts tested.
5. Small populations and wide margins don't make a hot spot out of noise. The aim is that at most 5% of
   maps with no pattern show an area. README.md gives the cities that miss it, and their tests mustn't
   be loosened.
6. An area is connected, and all of its tracts are hot or all are cold.
7. The same data and seed give the same answer, whatever the order of the rows.
8. GeoJSON features are never studied as one tract, whatever their order in the file, unless they all
   have the same `GEOID` or agree in every property.
9. An area is called doubtful exactly when it survives no more than half of the redraws.
10. A district is higher (or lower) only if its rate is above (or below) the rest's, and its p-value
    passed the correction for the number of districts tested.
11. Naming districts changes no tract's label, no area and no survival.
12. A suppressed value never counts as zero in a district or its rest.
13. With `--count`, the answer is that of a table with the totals and their margins already worked
    out. Any suppressed part or margin, even a zero's, suppresses its tract.
14. The order in which `--count` names its columns doesn't change the answer.
15. A few extreme tracts don't make areas out of a map with no pattern.
16. Districts with different names are never studied as one.
17. A boundary that the table doesn't list never changes the answer.

## Other rules
- Tracts are shuffled over the whole map, and not only among those of like precision. Unless extreme
  tracts dominate the map, surroundings needn't beat their own margins. Either change would cut false
  alarms, but would hide real areas.
- A tract is extreme if it's over 5 standard deviations from the ordinary tracts, which are at least
  four fifths of the map. Extreme tracts dominate if they have over half of the sum of the squares of
  those distances. Redraws keep the real map's ordinary rate and variances.
- The Bureau's formulas are followed even where the margins cancel, so that a reporter can cite them.
- A count above its population is refused, since a rate is taken to be a share.
- A tract that's suppressed or has no people takes no part. It isn't in the overall rate or the
  shuffles, and isn't anyone's neighbor, so a tract that touches only such tracts has no neighbors.
- A tract with no neighbors still counts in the overall rate and the shuffles, but not in the number
  of tests.
- These mean suppressed, in either case: a blank, `-`, `.`, `*`, `**`, `***`, `*****`, `N`, `X`, `(X)`,
  `S`, `(S)`, `D`, `(D)`, `NA`, `N/A`, `#N/A`, `NaN`, `null`, `none`, `suppressed`, anything that
  starts with `<`, and the codes -222222222, -333333333, -555555555, -666666666, -888888888 and
  -999999999. Any other text or negative number is refused, and so is `1,234`.
- `*****` and -555555555 are suppressed though the Bureau uses them for an estimate with no sampling
  error. Write 0 to keep such a tract.
- Counts and populations are whole numbers, though `12.0` will do. No number may be over 10 billion.
- With `--count`, every cell is held to those rules, even beside a suppressed one, and so are the total
  and its margin. A total with a suppressed part is refused if its other parts exceed the population.
- Names in `--count` are matched by Unicode's case and spaces, so `niños,NIÑOS` gives one twice. As with
  any option, a second `--count` replaces the first.
- A tract with an estimate and no boundary is refused, since its id is probably misspelled.
- A listed tract's bad boundary is refused even if it's suppressed or has no people. A corner with a
  blank tract is refused too, and so is an item of `features` that isn't an object.
- An id on features of different tracts is refused even if the table has it as suppressed or empty, and
  even if one of the features has no geometry. Of several such ids, the first in order of id is named.
- An id or a `GEOID` that's null or blank counts as none. Properties agree if they have the same names
  and values, in any order, so `1` agrees with `1.0`, but a null doesn't agree with a missing property.
- A margin is moved to the overall rate only as far as the table's margins are seen to grow with
  their counts, so fixed margins stay about as they are. A count within 3 of nobody or of everybody
  gets at least a third of the usual variance for its population, even if its margin is 0.
- If the rates differ no more than noise would explain, by the published margins or by the moved
  ones, every steadied rate is the overall rate, and nothing is hot or cold. That has to be so of the
  map as a whole, and also of each tract taken with its neighbors, so an enclave among zeros is found.
- The pull toward the overall rate is set for the whole map. So if the rest of it is very even, a hot
  or cold tract's steadied rate in `--csv` may be close to the overall rate, or equal to it.
- A rate or an area's margin has one decimal place, or as many as it takes to show two digits of its
  distance from 0% or 100%, up to 100 places. A margin may be over 100%.
- A shuffle that ties with the real map counts against the cluster. Equal rates tie even if their
  scores differ, so where most counts are zero, a district of zeros isn't cold.
- A redrawn rate is normal, with its published margin, and is held between 0 and 1. Every redraw
  reuses the real map's shuffles, so with margins of zero an area always survives.
- For "Centered", the map reaches to its outermost centers. Suppressed tracts with boundaries count and
  join others, within `--snap`, but those with no people do neither. It takes x to grow eastward and y
  northward. A map in degrees may cross the 180th meridian, though two tracts that meet only at 180 and
  -180 don't touch.
- In `--csv`, an id or a district's name that a spreadsheet would run as a formula gets a `'` before it.
- Case and spaces are Unicode's, for districts and their column. So `Évry` and `évry` are refused, as
  are two ways of encoding the same accent, even on tracts that are suppressed or have no people.
- An id or a district's name that isn't UTF-8 is refused even if its tract is suppressed or has no
  people. In a message, a byte that isn't UTF-8 is shown with its number, as in `�[f1]`.
- A district whose tracts all have no people still has a row, with `0 of 0` tracts.
- A shuffle ties with a district if it deals the same rates, whatever their scores. As for tracts, so
  does one that deals nothing but the district's highest rate, or its lowest for the low tail.
- If the rates differ no more than noise would explain, every score is zero, so every district that's
  tested is unclear, with a p-value of 1.
- If no two tracts touch, the report still begins "Nothing could be tested", which is about areas. Its
  districts are tested and listed all the same.
