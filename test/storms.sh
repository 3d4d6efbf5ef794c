#!/bin/sh
# Runs far more storms than the unoptimized tests can, and a few large scripts.
set -e

"$PROGRAM" storm --runs 500 > out || { cat out; exit 1; }
grep -q 'No promise was broken in 500 storms' out

# A newcomer catches up on 20,000 entries, and then takes over from all the founders.
{
  printf 'pilots Ada Bo Cy\nvoters A B C\nnewcomers D\nwait 1s\n'
  awk 'BEGIN { for (i = 0; i < 20000; i++) print "ask B assign S" i "\nask B finish S" i "\nwait 60ms" }'
  printf 'start D\nask D voters +D -A -B -C\nsettle\nask D assign Last\nsettle\n'
} | "$PROGRAM" run - > out
grep -q 'D answers #40002: Cy takes Last' out

# 40,000 requests pile up while a majority is down.
{
  printf 'pilots Ada Bo Cy\nvoters A B C\ncrash A\ncrash C\n'
  awk 'BEGIN { for (i = 0; i < 20000; i++) print "ask B assign S" i "\nask B finish S" i }'
  printf 'wait 10s\nsettle\n'
} | "$PROGRAM" run - > out
grep -q 'B answers #39999: Bo takes S19999' out

# Of 100 voters, the 51 who are last in line to lead carry on by themselves.
names() { awk -v from="$1" -v to="$2" 'BEGIN { for (i = from; i <= to; i++) printf " N%d", i }'; }
printf 'pilots Ada\nvoters%s\nwait 1s\nask N100 assign S\nsettle%s\n' "$(names 1 100)" "$(names 50 100)" \
  | "$PROGRAM" run - > out
grep -q 'N100 answers #1: Ada takes S' out
