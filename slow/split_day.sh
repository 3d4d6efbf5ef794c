#!/bin/sh
# A split lasts for a simulated day. It takes about as long to run whichever side is asked.
# Run it by hand, after `stet build`: PROGRAM=tmp/main slow/split_day.sh
set -e

day() {
  printf 'pilots Ada Bo\nvoters A B C D E\nwait 1s\nsplit D E\n'
  awk -v node="$1" 'BEGIN {
    for (n = 1; n <= 720; n++) print "ask " node " assign S" n "\nwait 1m\nask " node " finish S" n "\nwait 1m"
  }'
  printf 'settle\n'
}

start=$(date +%s)
day A | "$PROGRAM" run - | grep -q 'A answers #1440: Bo is back from S720'
limit=$((($(date +%s) - start) * 3 / 2))
day D | timeout "$limit" "$PROGRAM" run - | grep -q 'D answers #1440: Bo is back from S720' \
  || { echo "D didn't give its last answer within $limit seconds"; exit 1; }
