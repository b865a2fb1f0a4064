#!/bin/sh
# Runs $PROGRAM on far more than one center would have: 100,000 learners with 10 choices each, for
# 2,000 classes of 30. Demand is well above supply, so every class has to end up exactly full.
set -eu

work=$(mktemp -d)
trap 'rm -rf "$work"' EXIT
cd "$work"

awk 'BEGIN {
  print "class,capacity,priority,reserved"
  for (c = 0; c < 2000; c++) printf "c%d,30,g%d;g%d,g1=5;g2=5;g3=5\n", c, c % 7, (c + 3) % 7
}' > classes.csv

awk 'BEGIN {
  print "learner,groups,choices"
  for (l = 0; l < 100000; l++) {
    printf "l%d,g%d;g%d,", l, l % 7, int(l / 7) % 7
    for (k = 0; k < 10; k++) printf "c%d;", (l + k * (1 + l % 199)) % 2000
    print ""
  }
}' > learners.csv

"$PROGRAM" assign classes.csv learners.csv --seed large > first
test "$(wc -l < first)" -eq 100001
full=$(awk -F, 'NR > 1 && $3 != "" { size[$3]++ }
  END { for (class in size) if (size[class] == 30) full++; print full }' first)
test "$full" -eq 2000

"$PROGRAM" explain classes.csv learners.csv --seed large > out
test "$(grep -c "You didn't get a place" out)" -eq 40000

# In a later round, every 20th learner withdraws, and 5,000 members apply late.
awk -F, -v OFS=, 'NR > 1 && NR % 20 == 0 { $3 = "" } { print } END {
  for (l = 0; l < 5000; l++) printf "late%d,g%d,c%d;c%d\n", l, l % 7, l % 2000, (l + 7) % 2000
}' learners.csv > later.csv

"$PROGRAM" assign classes.csv later.csv --seed later --after first > second
test "$(wc -l < second)" -eq 105001
test "$(awk -F, 'NR > 1 && $3 != ""' second | wc -l)" -eq 60000

# Everyone keeps their number, and whoever stayed has the same choice as before or a better one.
paste -d, first second | awk -F, 'NR > 1 && NR <= 100001 {
  if ($2 != $8 || (NR % 20 != 0 && $4 != "" && ($10 == "" || $10 > $4))) exit 1
}'

"$PROGRAM" assign classes.csv later.csv --seed again --after second > third
test "$(cut -d, -f1-3 second | cksum)" = "$(cut -d, -f1-3 third | cksum)"

"$PROGRAM" explain classes.csv later.csv --seed later --after first > out
test "$(grep -c "Before this round" out)" -eq "$(grep -c -e ',moved$' -e ',left$' second)"

# Every third class becomes only for two groups. Nobody else gets in, unless they're keeping a place.
awk 'NR == 1 { print $0 ",only for" } NR > 1 { print $0 (NR % 3 == 2 ? ",g0;g1" : ",") }' \
  classes.csv > limited.csv

# Prints the rows of those who have such a class, and are in neither group.
outsiders() {
  paste -d, "$1" "$2" | awk -F, 'NR > 1 && $6 != "" && substr($6, 2) % 3 == 0 && $2 !~ /g[01]/'
}

"$PROGRAM" assign limited.csv learners.csv --seed large > limited
test "$(awk -F, 'NR > 1 && $3 != ""' limited | wc -l)" -eq 60000
test -z "$(outsiders learners.csv limited)"

"$PROGRAM" assign limited.csv later.csv --seed later --after first > limited 2> warnings
test -n "$(outsiders later.csv limited)"
test -z "$(outsiders later.csv limited | awk -F, '$6 != $10')"

# Just those keepers get a warning.
outsiders later.csv limited | awk -F, '{ print $1, $6 }' > expected
awk -F'"' '{ print $2, $4 }' warnings | cmp - expected
