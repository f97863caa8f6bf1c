#!/bin/sh
# Runs the built program, $PROGRAM, on real files. It starts in an empty folder.
set -eu

"$PROGRAM" db init
"$PROGRAM" db add W1 'Ash Farm' Birch 2027-01-04 2027-01-05
"$PROGRAM" db list > out
diff - out <<END
reference,sender,receiver,departed,arrived
W1,Ash Farm,Birch,2027-01-04,2027-01-05
END
