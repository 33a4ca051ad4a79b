#!/bin/sh
# Runs the built program, $PROGRAM, on the example that README.md shows.
set -eu
examples="$(dirname "$0")/../examples"

"$PROGRAM" "$examples/bands.csv" "$examples/curve.csv" > out
diff "$examples/report.txt" out
