#!/bin/sh
# Runs the built program, $PROGRAM, on as many tracts as the United States has. They're squares with
# 12 corners each, and have random rates, apart from one high block in the northeast.
set -e

awk 'BEGIN {
  srand(1)
  print "tract,count,population,count_moe,district" > "tracts.csv"
  print "tract,x,y" > "corners.csv"
  for (y = 0; y < 250; y++) for (x = 0; x < 340; x++) {
    id = sprintf("%03d%03d", y, x)
    population = 1500 + int(5000 * rand())
    rate = (x >= 300 && x < 320 && y >= 200 && y < 220 ? 0.4 : 0.1) + 0.1 * rand()
    district = x < 170 ? "west" : int(x / 5) "/" int(y / 5)
    printf "%s,%d,%d,60,%s\n", id, rate * population, population, district > "tracts.csv"
    for (k = 0; k < 3; k++) printf "%s,%d,%d\n", id, 3 * x + k, 3 * y > "corners.csv"
    for (k = 0; k < 3; k++) printf "%s,%d,%d\n", id, 3 * x + 3, 3 * y + k > "corners.csv"
    for (k = 3; k > 0; k--) printf "%s,%d,%d\n", id, 3 * x + k, 3 * y + 3 > "corners.csv"
    for (k = 3; k > 0; k--) printf "%s,%d,%d\n", id, 3 * x, 3 * y + k > "corners.csv"
  }
}'

"$PROGRAM" tracts.csv corners.csv > report.txt 2> warnings.txt
head report.txt
grep -q '^Tested 85,000 tracts' report.txt
grep -Eq '^hot 1 +northeast +4[0-9][0-9] .* 200 of 200$' report.txt
grep -q -- '--shuffles 3399999 or more' warnings.txt

# A district of half the map is the slowest to shuffle. The rest is in 1,700 small ones.
"$PROGRAM" tracts.csv corners.csv --districts district --redraws 1 > report.txt 2> warnings.txt
grep -q '^Districts, each against the rest of the map (1,701 tested):$' report.txt
grep -Eq '^62/42 +higher +25 of 25 ' report.txt
grep -Eq '^west +lower +42,500 of 42,500 ' report.txt
