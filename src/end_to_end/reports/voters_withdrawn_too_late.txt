  0.000s > ask A voters -A  (#1)
  0.000s > wait 1s
  0.535s     A leads, in round 1
  0.535s     #1 is confirmed by A: the voters can't all leave
  0.535s     A answers #1: the voters can't all leave
  1.000s > ask A withdraw 1  (#2)
  1.000s > wait 1s
  1.000s     #2 is confirmed by A: it's too late to withdraw #1
  1.000s     A answers #2: it's too late to withdraw #1
  2.000s > repeat 1 at A
  2.000s     A answers #1: the voters can't all leave

  node  state    entries  voters  pilots in turn
  A     leading        2  A       Ada

2 requests confirmed, 0 changes of voters, 1 election, 0 crashes.
0 messages sent, 0 lost, 0 repeated.
No promise was broken.
