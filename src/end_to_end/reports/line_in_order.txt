  0.000s > ask A assign S1  (#1)
  0.000s > ask A assign S2  (#2)
  0.000s > ask A assign S3  (#3)
  0.000s > ask A assign S4  (#4)
  0.000s > ask A assign S3  (#5)
  0.000s > ask A finish S4  (#6)
  0.000s > wait 1s
  0.535s     A leads, in round 1
  0.535s     #1 is confirmed by A: Ada takes S1
  0.535s     #2 is confirmed by A: Bo takes S2
  0.535s     #3 is confirmed by A: S3 waits, number 1 in line
  0.535s     #4 is confirmed by A: S4 waits, number 2 in line
  0.535s     #5 is confirmed by A: S3 is already waiting, number 1 in line
  0.535s     #6 is confirmed by A: no pilot is aboard S4
  0.535s     A answers #1: Ada takes S1
  0.535s     A answers #2: Bo takes S2
  0.535s     A answers #3: S3 waits, number 1 in line
  0.535s     A answers #4: S4 waits, number 2 in line
  0.535s     A answers #5: S3 is already waiting, number 1 in line
  0.535s     A answers #6: no pilot is aboard S4

  node  state    entries  voters  pilots in turn                   waiting
  A     leading        1  A       Ada (aboard S1), Bo (aboard S2)  S3, S4

  1.000s > ask A finish S2  (#7)
  1.000s > wait 1s
  1.000s     #7 is confirmed by A: Bo is back from S2; Bo takes S3
  1.000s     A answers #7: Bo is back from S2; Bo takes S3
  2.000s > repeat 4 at A
  2.000s     A answers #4: S4 waits, number 2 in line
  2.000s > repeat 7 at A
  2.000s     A answers #7: Bo is back from S2; Bo takes S3
  2.000s > ask A assign S4  (#8)
  2.000s > wait 1s
  2.000s     #8 is confirmed by A: S4 is already waiting, number 1 in line
  2.000s     A answers #8: S4 is already waiting, number 1 in line
  3.000s > ask A assign S3  (#9)
  3.000s > wait 1s
  3.000s     #9 is confirmed by A: S3 was already given to Bo
  3.000s     A answers #9: S3 was already given to Bo
  4.000s > ask A finish S1  (#10)
  4.000s > wait 1s
  4.000s     #10 is confirmed by A: Ada is back from S1; Ada takes S4
  4.000s     A answers #10: Ada is back from S1; Ada takes S4

  node  state    entries  voters  pilots in turn
  A     leading        5  A       Bo (aboard S3), Ada (aboard S4)

10 requests confirmed, 0 changes of voters, 1 election, 0 crashes.
0 messages sent, 0 lost, 0 repeated.
No promise was broken.
