#!/bin/sh
# Runs far more storms than the unoptimized tests can.
set -e

"$PROGRAM" storm --runs 500 > out || { cat out; exit 1; }
grep -q 'No promise was broken in 500 storms' out
