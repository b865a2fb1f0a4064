#!/bin/sh
# Runs the built program, $PROGRAM, on the files in example/, as README.md does.
set -eu

work=$(mktemp -d)
trap 'rm -rf "$work"' EXIT
cp example/*.csv "$work"
cd "$work"

"$PROGRAM" assign classes.csv learners.csv --seed spring > spring.csv
diff - spring.csv <<'END'
learner,lottery,class,choice,place,reserved for
Ann,2,Yoga,2,open,
Bob,1,Art,1,released,
Cy,3,Art,2,reserved,out of work
Dee,5,Art,1,open,
Zoë,4,,,,
END

"$PROGRAM" explain classes.csv learners.csv --seed spring --learner Cy > out
diff - out <<'END'
Cy, lottery number 3
  You have a place in Art, your choice 2. It's reserved for the group "out of work".
  Choice 1, Yoga, is full. You have no priority group there.
    1 open place went to 1 learner with equal priority and a lower lottery number.
END

"$PROGRAM" assign classes.csv later.csv --seed summer --after spring.csv > out
diff - out <<'END'
learner,lottery,class,choice,place,reserved for,was,change
Ann,2,Art,1,released,,Yoga,moved
Bob,1,,,,,Art,left
Cy,3,Yoga,1,open,,Art,moved
Dee,5,Art,1,open,,Art,
Zoë,4,Art,1,reserved,out of work,,placed
END

"$PROGRAM" explain limited.csv learners.csv --seed spring --learner Bob > out
diff - out <<'END'
Bob, lottery number 1
  You have a place in Yoga, your choice 2. It's an open place.
  Choice 1, Art, is only for members of "returning" or "out of work".
END

# Every write to /dev/full fails as on a full disk. Not every system has it.
if [ -c /dev/full ]; then
  code=0
  "$PROGRAM" assign classes.csv learners.csv --seed spring > /dev/full 2> errors || code=$?
  test "$code" -eq 3
  tail -n 1 errors | grep -q '^places: the output is incomplete: '
fi
