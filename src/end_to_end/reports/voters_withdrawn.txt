  0.000s > wait 1s
  0.535s     A leads, in round 1
  1.000s > ask A voters +D -A  (#1)
  1.000s > wait 1s
  2.000s > ask A withdraw 1  (#2)
  2.000s > wait 1s
  2.000s     #2 is confirmed by A: #1 is withdrawn
  2.000s     A answers #2: #1 is withdrawn
  2.000s     #1 is confirmed by A: this change was withdrawn
  2.000s     A answers #1: this change was withdrawn

  node  state    entries  voters  pilots in turn
  A     leading        2  A       Ada, Bo
  D     down           0  A       Ada, Bo

2 requests confirmed, 0 changes of voters, 1 election, 0 crashes.
62 messages sent, 62 lost, 0 repeated.
No promise was broken.
