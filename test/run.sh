#!/bin/sh
# Runs the built program, $PROGRAM, on the example, and compares its reports with the saved ones.
set -e

example=$(dirname "$0")/../example
"$PROGRAM" "$example/tracts.csv" "$example/corners.csv" > report.txt
diff "$example/report.txt" report.txt
"$PROGRAM" "$example/tracts.csv" "$example/corners.csv" --districts side > districts.txt
diff "$example/districts.txt" districts.txt

# Output that can't be written is an error, and not a silent success.
if [ -c /dev/full ]; then
  status=0
  "$PROGRAM" "$example/tracts.csv" "$example/corners.csv" > /dev/full || status=$?
  test "$status" = 3
fi
