#!/bin/sh
# Tests the output and exit codes of the built program, $PROGRAM. It runs in an empty folder.
set -e

cat > script <<'END'
pilots Ada Bo
voters Head Quay Tern
ask Quay assign Aurora
wait 1s
crash Head
ask Tern assign Borealis
wait 2s
END
"$PROGRAM" run script > first
grep -q 'Tern answers #2: Bo takes Borealis' first

# Another process gives the same run.
"$PROGRAM" run - < script > second
cmp first second

code=0
"$PROGRAM" run missing 2> error || code=$?
test "$code" = 2
grep -q 'no such file or folder' error
