#!/bin/sh
# Runs $PROGRAM on far more than one center would have: 100,000 learners with 10 choices each, for
# 2,000 classes of 30. Demand is well above supply, so every class has to end up exactly full.
set -eu

work=$(mktemp -d)
trap 'rm -rf "$work"' EXIT
cd "$work"

awk 'BEGIN {
  print "class,capacity,priority,reserved"
  for (c = 0; c < 2000; c++) printf "c%d,30,g%d;g%d,g1=5;g2=5;g3=5\n", c, c % 7, (c + 3) % 7
}' > classes.csv

awk 'BEGIN {
  print "learner,groups,choices"
  for (l = 0; l < 100000; l++) {
    printf "l%d,g%d;g%d,", l, l % 7, int(l / 7) % 7
    for (k = 0; k < 10; k++) printf "c%d;", (l + k * (1 + l % 199)) % 2000
    print ""
  }
}' > learners.csv

"$PROGRAM" assign classes.csv learners.csv --seed large > out
test "$(wc -l < out)" -eq 100001
full=$(awk -F, 'NR > 1 && $3 != "" { size[$3]++ }
  END { for (class in size) if (size[class] == 30) full++; print full }' out)
test "$full" -eq 2000

"$PROGRAM" explain classes.csv learners.csv --seed large > out
test "$(grep -c "You didn't get a place" out)" -eq 40000
