#!/bin/sh
# Runs the built program, $PROGRAM, in an empty folder.
set -eu

"$PROGRAM" --symmetry 12 --steps 12 --seed 5 --out first > first.txt
"$PROGRAM" --symmetry 12 --steps 12 --seed 5 --out again > again.txt
test -s first/ornament.svg
diff -r first again
diff first.txt again.txt

"$PROGRAM" --help | grep -q usage
"$PROGRAM" --help | grep -q -e "--paper N .*(100 to 420) (210 by default)"
