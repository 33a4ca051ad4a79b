#!/bin/sh
# Runs the built program, $PROGRAM, on the examples that README.md shows.
set -eu
examples="$(dirname "$0")/../examples"

"$PROGRAM" "$examples/bands.csv" "$examples/curve.csv" > out
diff "$examples/report.txt" out

"$PROGRAM" "$examples/bands.csv" "$examples/tolerances.csv" > out
diff "$examples/tolerances-report.txt" out
