#!/bin/sh
# Runs the built program on the README's examples, and checks the whole report and each exit code.
set -eu
examples=$(dirname "$0")/../examples
cp "$examples/dark.recipe" "$examples/batches.csv" "$examples/day.recipes" "$examples/day.csv" .

expect_exit() {
  expected_code=$1
  shift
  code=0
  "$@" 2> err || code=$?
  if [ "$code" != "$expected_code" ]; then
    echo "$*: expected exit code $expected_code, but got $code: $(cat err)" >&2
    exit 1
  fi
}

expect_exit 1 "$PROGRAM" dark.recipe "$examples/one-batch.csv" > out
sed -n '/^    FAIL  lot 7$/,/^    1 batch: /{s/^    //;p;}' "$examples/../README.md" | diff - out

expect_exit 1 "$PROGRAM" dark.recipe batches.csv > out
diff "$examples/report.txt" out

expect_exit 1 "$PROGRAM" day.recipes day.csv > out
diff "$examples/day-report.txt" out

expect_exit 1 "$PROGRAM" --day 2027-01-06 day.recipes "$examples/season.csv" > out
diff "$examples/season-report.txt" out

grep -E '^(batch|good),' batches.csv | expect_exit 0 "$PROGRAM" dark.recipe - > out
grep -qx '1 batch: 1 passed, 0 failed' out

expect_exit 2 "$PROGRAM" batches.csv dark.recipe
grep -q '^temper: batches.csv, line 1: ' err

if [ -w /dev/full ]; then
  expect_exit 3 "$PROGRAM" dark.recipe batches.csv > /dev/full
  grep -q 'the report is incomplete' err
fi
