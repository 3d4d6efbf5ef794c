  0.000s > ask A assign Aurora  (#1)
  0.000s > ask A assign Aurora  (#2)
  0.000s > ask A assign Aurora  (#3)
  0.000s > ask A assign Tern-2  (#4)
  0.000s > ask A assign Borelis  (#5)
  0.000s > ask A assign Tern2  (#6)
  0.000s > ask A assign Vega  (#7)
  0.000s > ask A rename Borelis Borealis  (#8)
  0.000s > ask A assign Borelis  (#9)
  0.000s > ask A cancel Vega  (#10)
  0.000s > wait 1s
  0.535s     A leads, in round 1
  0.535s     #1 is confirmed by A: Ada takes Aurora
  0.535s     #2 is confirmed by A: Aurora was already given to Ada
  0.535s     #3 is confirmed by A: Aurora was already given to Ada
  0.535s     #4 is confirmed by A: Bo takes Tern-2
  0.535s     #5 is confirmed by A: Borelis waits, number 1 in line
  0.535s     #6 is confirmed by A: Tern2 waits, number 2 in line
  0.535s     #7 is confirmed by A: Vega waits, number 3 in line
  0.535s     #8 is confirmed by A: Borelis is now Borealis, number 1 in line
  0.535s     #9 is confirmed by A: Borelis was renamed Borealis
  0.535s     #10 is confirmed by A: Vega is cancelled
  0.535s     A answers #1: Ada takes Aurora
  0.535s     A answers #2: Aurora was already given to Ada
  0.535s     A answers #3: Aurora was already given to Ada
  0.535s     A answers #4: Bo takes Tern-2
  0.535s     A answers #5: Borelis waits, number 1 in line
  0.535s     A answers #6: Tern2 waits, number 2 in line
  0.535s     A answers #7: Vega waits, number 3 in line
  0.535s     A answers #8: Borelis is now Borealis, number 1 in line
  0.535s     A answers #9: Borelis was renamed Borealis
  0.535s     A answers #10: Vega is cancelled

  node  state    entries  voters  pilots in turn                           waiting
  A     leading        1  A       Ada (aboard Aurora), Bo (aboard Tern-2)  Borealis, Tern2

10 requests confirmed, 0 changes of voters, 1 election, 0 crashes.
0 messages sent, 0 lost, 0 repeated.
No promise was broken.
