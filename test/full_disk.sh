#!/bin/sh
# Whatever the program has to print, a full disk gives exit code 3 and says so.
set -eu
examples="$(dirname "$0")/../examples"

expect_incomplete() {
  code=0
  "$PROGRAM" "$@" > /dev/full 2> err || code=$?
  echo "$*: exit code $code: $(cat err)"
  test "$code" = 3
  grep -qx 'fitbands: the output is incomplete: .*the disk is full' err
}

expect_incomplete "$examples/bands.csv" "$examples/curve.csv"
expect_incomplete --help
expect_incomplete -h
