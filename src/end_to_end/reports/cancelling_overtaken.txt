  0.000s > ask A assign S1  (#1)
  0.000s > ask A assign Auroa  (#2)
  0.000s > ask A assign Vega  (#3)
  0.000s > wait 1s
  0.557s     A leads, in round 1
  0.585s     #1 is confirmed by A, B: Ada takes S1
  0.585s     #2 is confirmed by A, B: Auroa waits, number 1 in line
  0.585s     #3 is confirmed by A, B: Vega waits, number 2 in line
  0.585s     A answers #1: Ada takes S1
  0.585s     A answers #2: Auroa waits, number 1 in line
  0.585s     A answers #3: Vega waits, number 2 in line
  1.000s > split B
  1.000s > ask B cancel Auroa  (#4)
  1.000s > ask A rename Auroa Vega  (#5)
  1.000s > ask A rename Auroa S1  (#6)
  1.000s > ask A rename Auroa Aurora  (#7)
  1.000s > wait 1s
  1.041s     #5 is confirmed by A, C: Auroa can't be renamed: Vega is already waiting
  1.041s     A answers #5: Auroa can't be renamed: Vega is already waiting
  1.072s     #6 is confirmed by A, C: Auroa can't be renamed: S1 has had a pilot
  1.072s     #7 is confirmed by A, C: Auroa is now Aurora, number 1 in line
  1.072s     A answers #6: Auroa can't be renamed: S1 has had a pilot
  1.072s     A answers #7: Auroa is now Aurora, number 1 in line
  2.000s > settle
  2.122s     #4 is confirmed by A, C: Auroa was renamed Aurora
  2.135s     B answers #4: Auroa was renamed Aurora
  2.150s     every request is answered, and every node has caught up
  2.150s > ask B cancel Aurora  (#8)
  2.150s > wait 1s
  2.215s     #8 is confirmed by A, B: Aurora is cancelled
  2.233s     B answers #8: Aurora is cancelled

  node  state    entries  voters   pilots in turn   waiting
  A     leading        5  A, B, C  Ada (aboard S1)  Vega
  B     voting         5  A, B, C  Ada (aboard S1)  Vega
  C     voting         5  A, B, C  Ada (aboard S1)  Vega

8 requests confirmed, 0 changes of voters, 1 election, 0 crashes.
485 messages sent, 94 lost, 0 repeated.
No promise was broken.
