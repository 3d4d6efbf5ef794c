#!/bin/sh
# Holding many requests for a long time costs little more than answering them at once.
set -e

# Prints a script with these faults, in which a node is asked 10,000 times, and an hour then passes.
script() {
  printf 'pilots Ada\nvoters A B C D E\nwait 1s\n%b\n' "$1"
  awk -v node="$2" -v pause="$3" 'BEGIN {
    for (i = 1; i <= 10000; i++) print "ask " node " assign S" i "\nwait " pause
  }'
  printf 'wait 1h\nsettle\n'
}

start=$(date +%s)
script 'split D E' A 100ms | "$PROGRAM" run - > out
limit=$((($(date +%s) - start) * 3 + 5))

check() {
  script "$1" D "$2" | timeout "$limit" "$PROGRAM" run - > out \
    || { echo "failed, or took over $limit seconds: $1, with requests $2 apart"; exit 1; }
  grep -q 'D answers #10000: S10000 waits, number 9999 in line' out
}

check 'split D E' 0ms
check 'split D E' 100ms
check 'split D' 0ms
check 'crash A\ncrash B\ncrash C' 0ms
