#!/bin/sh
# Runs the built program, $PROGRAM, on the example, and compares its report with the saved one.
set -e

example=$(dirname "$0")/../example
"$PROGRAM" "$example/tracts.csv" "$example/corners.csv" > report.txt
diff "$example/report.txt" report.txt
