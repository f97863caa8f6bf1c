#!/bin/sh
# Runs the built program, $PROGRAM, on real files. It starts in an empty folder.
set -eu

"$PROGRAM" db init
"$PROGRAM" db add W1 'Ash Farm' Birch 2027-01-04 2027-01-05
"$PROGRAM" db list > out
diff - out <<END
reference,sender,receiver,departed,arrived
W1,Ash Farm,Birch,2027-01-04,2027-01-05
END

# Four writers at once, each of which also seals, merges and traces.
writers=
for writer in a b c d; do
  (
    for n in 1 2 3 4 5; do
      "$PROGRAM" db add "$writer$n" Birch "Farm $writer$n" 2027-01-06
      "$PROGRAM" db seal
      "$PROGRAM" db forward 'Ash Farm' > "trace-$writer"
      grep -qx "2027-01-06 Farm $writer$n" "trace-$writer"
      "$PROGRAM" db merge
    done > /dev/null
  ) &
  writers="$writers $!"
done
for writer in $writers; do wait "$writer"; done
test "$("$PROGRAM" db verify)" = 'verified 21 movements'

# A store can be listed into itself without the two commands waiting for each other.
test "$("$PROGRAM" db list | "$PROGRAM" db import -)" = 'added 0 movements, and skipped 21 repeats'

# Output that can't be written is trouble with a file, whichever command it's from.
printf 'property,since,until\nBirch,,\n' > cases.csv
for command in 'add W2 Birch Cedar 2027-01-06' seal 'withdraw W2' merge 'forward Birch' \
    'backward Birch' 'outbreak forward cases.csv' 'outbreak backward cases.csv --csv' \
    'rename Birch Beech' list status verify; do
  code=0
  "$PROGRAM" db $command > /dev/full 2> error || code=$?
  echo "$command: $code: $(cat error)" > out
  echo "$command: 3: movegraph: standard output: the disk is full" | diff - out
done
