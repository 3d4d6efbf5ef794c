#!/bin/sh
# Plays scripts with tens of thousands of requests, or a hundred voters.
set -e

# A newcomer catches up on 20,000 entries, and then takes over from all the founders.
{
  printf 'pilots Ada Bo Cy\nvoters A B C\nnewcomers D\nwait 1s\n'
  awk 'BEGIN { for (i = 0; i < 20000; i++) print "ask B assign S" i "\nask B finish S" i "\nwait 60ms" }'
  printf 'start D\nask D voters +D -A -B -C\nsettle\nask D assign Last\nsettle\n'
} | "$PROGRAM" run - > out
grep -q 'D answers #40002: Cy takes Last' out

# 40,000 requests pile up while a majority is down.
{
  printf 'pilots Ada Bo Cy\nvoters A B C\ncrash A\ncrash C\n'
  awk 'BEGIN { for (i = 0; i < 20000; i++) print "ask B assign S" i "\nask B finish S" i }'
  printf 'wait 10s\nsettle\n'
} | "$PROGRAM" run - > out
grep -q 'B answers #39999: Bo takes S19999' out

# Of 100 voters, the 51 who are last in line to lead carry on by themselves.
names() { awk -v from="$1" -v to="$2" 'BEGIN { for (i = from; i <= to; i++) printf " N%d", i }'; }
printf 'pilots Ada\nvoters%s\nwait 1s\nask N100 assign S\nsettle%s\n' "$(names 1 100)" "$(names 50 100)" \
  | "$PROGRAM" run - > out
grep -q 'N100 answers #1: Ada takes S' out

# The answer to a handover waits for a minute, while 40,000 others in its entry go ahead.
{
  printf 'pilots Ada\nvoters A B C\nnewcomers D\nstart D\nwait 2s\ncrash D\n'
  printf 'ask A off Ada\nask A voters +D -A -B -C\n'
  awk 'BEGIN { for (i = 0; i < 40000; i++) print "ask A assign S" i }'
  printf 'wait 60s\nsettle\n'
} | "$PROGRAM" run - > out
grep -q '^  2\..* A answers #40002: S39999 waits, number 40000 in line' out
grep -q '^ 62\..* A answers #2: the voters are D' out

# 10,000 changes are withdrawn while their newcomer is off, and none takes effect once it's on.
{
  printf 'pilots Ada\nvoters A B C\nnewcomers D\nwait 1s\n'
  awk 'BEGIN { for (i = 1; i < 20000; i += 2) print "ask B voters +D\nask C withdraw " i "\nwait 100ms" }'
  printf 'settle\n'
} | "$PROGRAM" run - > out
grep -q '^20,000 requests confirmed, 0 changes of voters' out

# Of 20,000 ships in line, the last 5,000 become urgent, in reverse, and the first 5,000 are
# cancelled. After a crash, the rest are served in order.
{
  printf 'pilots Ada\nvoters A B C\nwait 1s\n'
  awk 'BEGIN {
    for (i = 0; i <= 20000; i++) print "ask A assign S" i
    for (i = 20000; i > 15000; i--) print "ask A assign S" i " urgent"
    for (i = 1; i <= 5000; i++) print "ask A cancel S" i
    print "settle\ncrash A\nsettle\nask A finish S0"
    for (i = 20000; i > 15000; i--) print "ask A finish S" i
    for (i = 5001; i <= 15000; i++) print "ask A finish S" i
  }'
  printf 'settle\n'
} | "$PROGRAM" run - > out
sed -n 's/.* answers .*; Ada takes S//p' out > served
{ seq 20000 -1 15001; seq 5001 15000; } | cmp - served

# Each of 10,000 ships in line is renamed twice, from the back. After a crash, they're served in
# their first order.
{
  printf 'pilots Ada\nvoters A B C\nwait 1s\nask A assign U0\n'
  awk 'BEGIN {
    for (i = 1; i <= 10000; i++) print "ask A assign S" i
    for (i = 10000; i > 0; i--) print "ask A rename S" i " T" i "\nask A rename T" i " U" i
    print "settle\ncrash A\nsettle\nask A assign S1"
    for (i = 0; i < 10000; i++) print "ask A finish U" i
  }'
  printf 'settle\n'
} | "$PROGRAM" run - > out
grep -q 'A answers #30002: S1 was renamed T1$' out
sed -n 's/.* answers .*; Ada takes U//p' out > served
seq 1 10000 | cmp - served
