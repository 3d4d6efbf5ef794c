  0.000s > crash A
  0.000s > ask A assign X  (#1)
  0.000s     A is down, and doesn't hear #1
  0.000s > wait until change proposed
  5.000s     that didn't happen within 5s

  node  state  entries  voters  pilots in turn
  A     down         0  A       Ada

0 requests confirmed, 0 changes of voters, 0 elections, 1 crash.
0 messages sent, 0 lost, 0 repeated.
Not answered yet: #1.
No promise was broken.
