#!/bin/sh
# Runs the built program, $PROGRAM, on the example weeks. It starts in an empty folder.
set -eu
examples=$(dirname "$0")/../examples

"$PROGRAM" --all "$examples/week1.json" "$examples/week2.json" > out
diff "$examples/plans.txt" out

code=0
"$PROGRAM" "$examples/week1.json" > /dev/full 2> err || code=$?
test "$code" = 3
grep -q 'output was lost' err
