  0.000s > crash A
  0.000s > ask A voters -A  (#1)
  0.000s     A is down, and doesn't hear #1
  0.000s > start A
  0.000s > ask A withdraw 1  (#2)
  0.000s > wait 1s
  0.535s     A leads, in round 1
  0.535s     #2 is confirmed by A: #1 is withdrawn
  0.535s     A answers #2: #1 is withdrawn
  1.000s > crash A
  1.000s > start A
  1.000s > repeat 1 at A
  1.000s > wait 1s
  1.535s     A leads, in round 2
  1.535s     #1 is confirmed by A: this change was withdrawn
  1.535s     A answers #1: this change was withdrawn
  2.000s > ask A withdraw 1  (#3)
  2.000s > wait 1s
  2.000s     #3 is confirmed by A: #1 is withdrawn
  2.000s     A answers #3: #1 is withdrawn

  node  state    entries  voters  pilots in turn
  A     leading        3  A       Ada

3 requests confirmed, 0 changes of voters, 2 elections, 2 crashes.
0 messages sent, 0 lost, 0 repeated.
No promise was broken.
