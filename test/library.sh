#!/bin/sh
# Adds the library to another project, and runs README.md's example there, as a caller would.
set -eu

library=$(cd "$(dirname "$0")/.." && pwd)
work=$(mktemp -d)
trap 'rm -rf "$work"' EXIT
cd "$work"

stet new caller tool empty
cd caller
stet add "$library" center/places
sed -n '/^```stet$/,/^```$/p' "$library/README.md" | grep -v '^```' > src/main.stet

stet run src/main.stet > out
diff - out <<'END'
Ann, lottery number 2
  You have a place in Art, your choice 1. It's reserved for the group "carers".

Bob, lottery number 1
  You didn't get a place.
  Choice 1, Art, is full. You have no priority group there.
    1 reserved place went to members of groups that you aren't in.

Cy, lottery number 3
  You didn't get a place.
  Choice 1, Art, is full. You have no priority group there.
    1 place was kept by a learner who already had it.

END
