#!/bin/sh
# Checks logs of half a million readings, in the shapes that make the most work.
set -eu
cp "$(dirname "$0")/../examples/dark.recipe" .

# Checks a batch with a reading each second. After its melt and cool holds, its temperature
# alternates between $1 and $2.
check_long_batch() {
  awk -v even="$1" -v odd="$2" 'BEGIN {
    print "batch,time,temperature"
    for (i = 0; i < 500000; i++) {
      degrees = i < 200 ? 46 : i < 400 ? 27.5 : i % 2 ? odd : even
      printf "a,2027-01-%02d %02d:%02d:%02d,%s\n", 1 + i / 86400, i / 3600 % 24, i / 60 % 60, i % 60, degrees
    }
  }' > log.csv
  code=0
  "$PROGRAM" dark.recipe log.csv > out || code=$?
}

check_long_batch 31.5 31.6
[ "$code" = 0 ]

check_long_batch 31.5 33
[ "$code" = 1 ]
[ "$(grep -c 'too hot$' out)" = 249800 ]
[ "$(grep -c 'of 249800 lasts' out)" = 3 ]

awk 'BEGIN {
  print "batch,time,temperature"
  for (i = 0; i < 500000; i++) printf "batch %d,2027-01-06 09:00,46\n", i
}' > log.csv
code=0
"$PROGRAM" dark.recipe log.csv > out || code=$?
[ "$code" = 1 ]
[ "$(tail -n 1 out)" = '500000 batches: 0 passed, 500000 failed' ]

# Half a million batches under a book of fifty recipes, each with ten beginnings. Every second batch
# names its recipe.
for i in $(seq 0 49); do
  echo "recipe Origin $i"
  echo "batches $i-$(seq -s ", $i-" 0 9)"
  cat dark.recipe
done > fifty.recipes
awk 'BEGIN {
  print "batch,time,temperature,recipe"
  for (i = 0; i < 500000; i++) {
    printf "%d-%d,2027-01-06 09:00,46,%s\n", i % 50, i, i % 2 ? "origin " i % 50 : ""
  }
}' > log.csv
code=0
"$PROGRAM" fifty.recipes log.csv > out || code=$?
[ "$code" = 1 ]
[ "$(grep -c '^  recipe .*(named on line' out)" = 250000 ]
[ "$(grep -c '^10000 batches of Origin [0-9]*: 0 passed, 10000 failed$' out)" = 50 ]
[ "$(tail -n 1 out)" = '500000 batches: 0 passed, 500000 failed' ]

# Half a million batches again, which take turns at 25 days. One day is checked, both ways.
awk 'BEGIN {
  print "batch,time,temperature"
  for (i = 0; i < 500000; i++) printf "%d-%d,2027-01-%02d 09:00,46\n", i % 50, i, 1 + i % 25
}' > log.csv
for recipes in dark.recipe fifty.recipes; do
  code=0
  "$PROGRAM" --day 2027-01-25 "$recipes" log.csv > out || code=$?
  [ "$code" = 1 ]
  grep -q '^      line 500001  2027-01-25 09:00 ' out
  [ "$(tail -n 1 out)" = '20000 batches on 2027-01-25: 0 passed, 20000 failed' ]
done
[ "$(grep -c ' batches of Origin ' out)" = 2 ]
