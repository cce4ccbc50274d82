#!/bin/sh
# Has the built program, $PROGRAM, add up twelve columns for as many tracts as the United States has,
# and compares its answer with that for the totals and margins that awk works out.
set -e

awk 'BEGIN {
  srand(1)
  for (k = 1; k <= 12; k++) header = header sprintf("age%d,age%d_moe,", k, k)
  print header "tract,count,count_moe,population" > "tracts.csv"
  print "tract,x,y" > "corners.csv"
  for (y = 0; y < 250; y++) for (x = 0; x < 340; x++) {
    id = sprintf("%03d%03d", y, x)
    total = squares = of_zeros = 0
    for (k = 1; k <= 12; k++) {
      count = (x < 20 && y < 20 ? 60 : 0) + (rand() < 0.2 ? 0 : int(60 * rand()))
      margin = 5 + int(30 * rand())
      total += count
      if (count > 0) squares += margin * margin
      else if (margin > of_zeros) of_zeros = margin
      printf "%d,%d,", count, margin > "tracts.csv"
    }
    squares += of_zeros * of_zeros
    printf "%s,%d,%.17g,%d\n", id, total, sqrt(squares), 3000 + int(1000 * rand()) > "tracts.csv"
    printf "%s,%d,%d\n%s,%d,%d\n", id, x, y, id, x + 1, y > "corners.csv"
    printf "%s,%d,%d\n%s,%d,%d\n", id, x + 1, y + 1, id, x, y + 1 > "corners.csv"
  }
}'

ages=age1,age2,age3,age4,age5,age6,age7,age8,age9,age10,age11,age12
"$PROGRAM" tracts.csv corners.csv --csv --redraws 5 > worked_out.csv 2> warnings.txt
"$PROGRAM" tracts.csv corners.csv --csv --redraws 5 --count "$ages" > added.csv 2> warnings.txt
grep -q '^010010,hot,' added.csv
cmp worked_out.csv added.csv
