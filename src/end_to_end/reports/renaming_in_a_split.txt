  0.000s > ask A assign S1  (#1)
  0.000s > wait 1s
  0.557s     A leads, in round 1
  0.585s     #1 is confirmed by A, B: Ada takes S1
  0.585s     A answers #1: Ada takes S1
  1.000s > ask A assign Auroa  (#2)
  1.000s > wait 1s
  1.033s     #2 is confirmed by A, B: Auroa waits, number 1 in line
  1.033s     A answers #2: Auroa waits, number 1 in line
  2.000s > ask A assign S3  (#3)
  2.000s > wait 1s
  2.024s     #3 is confirmed by A, B: S3 waits, number 2 in line
  2.024s     A answers #3: S3 waits, number 2 in line
  3.000s > split C
  3.000s > ask C assign Auroa urgent  (#4)
  3.000s > ask B rename Auroa Aurora  (#5)
  3.000s > wait 2s
  3.091s     #5 is confirmed by A, B: Auroa is now Aurora, number 1 in line
  3.107s     B answers #5: Auroa is now Aurora, number 1 in line

  node  state    entries  voters   pilots in turn   waiting
  A     leading        4  A, B, C  Ada (aboard S1)  Aurora, S3
  B     voting         4  A, B, C  Ada (aboard S1)  Aurora, S3
  C     voting         3  A, B, C  Ada (aboard S1)  Auroa, S3

  5.000s > crash A
  5.000s > crash B
  5.000s > settle
  5.549s     C leads, in round 2
  5.572s     #4 is confirmed by B, C: Auroa was renamed Aurora
  5.572s     C answers #4: Auroa was renamed Aurora
  5.600s     every request is answered, and every node has caught up
  5.600s > repeat 5 at C
  5.600s     C answers #5: Auroa is now Aurora, number 1 in line

  node  state    entries  voters   pilots in turn   waiting
  A     voting         5  A, B, C  Ada (aboard S1)  Aurora, S3
  B     voting         5  A, B, C  Ada (aboard S1)  Aurora, S3
  C     leading        5  A, B, C  Ada (aboard S1)  Aurora, S3

5 requests confirmed, 0 changes of voters, 2 elections, 2 crashes.
840 messages sent, 173 lost, 0 repeated.
No promise was broken.
