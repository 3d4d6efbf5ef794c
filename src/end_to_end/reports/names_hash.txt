  0.000s > ask Cutter#3 assign Barge#1  (#1)
  0.000s > ask Cutter#3 assign Barge#2  (#2)
  0.000s > wait 1s
  0.535s     Cutter#3 leads, in round 1
  0.535s     #1 is confirmed by Cutter#3: Ada takes Barge#1
  0.535s     #2 is confirmed by Cutter#3: Bo takes Barge#2
  0.535s     Cutter#3 answers #1: Ada takes Barge#1
  0.535s     Cutter#3 answers #2: Bo takes Barge#2

  node      state    entries  voters    pilots in turn
  Cutter#3  leading        1  Cutter#3  Ada (aboard Barge#1), Bo (aboard Barge#2)

2 requests confirmed, 0 changes of voters, 1 election, 0 crashes.
0 messages sent, 0 lost, 0 repeated.
No promise was broken.
