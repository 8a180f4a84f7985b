#!/bin/sh
# Runs the built program, $PROGRAM, on the examples. It starts in an empty folder.
set -eu
examples="$(dirname "$0")/../examples"

"$PROGRAM" decide "$examples/scheme.json" "$examples/family.json" --on 2027-01-08 > out
diff "$examples/decision.txt" out

"$PROGRAM" account "$examples/scheme.json" "$examples/family.json" --through 2026-08-31 > out
diff "$examples/account.txt" out

code=0
"$PROGRAM" decide "$examples/family.json" "$examples/scheme.json" --on 2027-01-08 > out 2> err || code=$?
test "$code" = 1
test ! -s out
grep -q family.json err

# A decision that couldn't be written isn't reported as a success.
if [ -w /dev/full ]; then
  code=0
  "$PROGRAM" timeline "$examples/scheme.json" "$examples/family.json" > /dev/full 2> err || code=$?
  test "$code" = 3
  grep -q "the output is incomplete" err
fi
