#!/bin/sh
# Times the built program, $PROGRAM, on 3,000 tracts in 100 districts. One of them is high, so that
# there's an area to redraw.
set -e

awk 'BEGIN {
  srand(1)
  print "tract,count,population,count_moe,ward" > "tracts.csv"
  print "tract,x,y" > "corners.csv"
  for (y = 0; y < 50; y++) for (x = 0; x < 60; x++) {
    id = sprintf("%02d%02d", y, x)
    ward = 10 * int(y / 5) + int(x / 6)
    population = 1500 + int(5000 * rand())
    rate = (ward == 55 ? 0.4 : 0.1) + 0.1 * rand()
    printf "%s,%d,%d,60,%d\n", id, rate * population, population, ward > "tracts.csv"
    printf "%s,%d,%d\n%s,%d,%d\n", id, x, y, id, x + 1, y > "corners.csv"
    printf "%s,%d,%d\n%s,%d,%d\n", id, x + 1, y + 1, id, x, y + 1 > "corners.csv"
  }
}'

# This counts the seconds of all cores together, so the scripts that run beside it don't matter.
ulimit -t 10
"$PROGRAM" tracts.csv corners.csv --districts ward > report.txt 2> warnings.txt
grep -q '(100 tested):$' report.txt
grep -Eq '^55 +higher +30 of 30 ' report.txt
