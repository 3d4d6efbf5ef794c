  0.000s > ask A assign S1 urgent  (#1)
  0.000s > ask A assign S2  (#2)
  0.000s > ask A assign S3  (#3)
  0.000s > ask A assign S4 urgent  (#4)
  0.000s > ask A assign S3 urgent  (#5)
  0.000s > ask A assign S4 urgent  (#6)
  0.000s > ask A assign S3  (#7)
  0.000s > ask A assign S5 urgent  (#8)
  0.000s > ask A assign S1 urgent  (#9)
  0.000s > ask A assign urgent  (#10)
  0.000s > wait 1s
  0.535s     A leads, in round 1
  0.535s     #1 is confirmed by A: Ada takes S1
  0.535s     #2 is confirmed by A: S2 waits, number 1 in line
  0.535s     #3 is confirmed by A: S3 waits, number 2 in line
  0.535s     #4 is confirmed by A: S4 waits, number 1 in line
  0.535s     #5 is confirmed by A: S3 is now urgent, number 2 in line
  0.535s     #6 is confirmed by A: S4 is already waiting, number 1 in line
  0.535s     #7 is confirmed by A: S3 is already waiting, number 2 in line
  0.535s     #8 is confirmed by A: S5 waits, number 3 in line
  0.535s     #9 is confirmed by A: S1 was already given to Ada
  0.535s     #10 is confirmed by A: urgent waits, number 5 in line
  0.535s     A answers #1: Ada takes S1
  0.535s     A answers #2: S2 waits, number 1 in line
  0.535s     A answers #3: S3 waits, number 2 in line
  0.535s     A answers #4: S4 waits, number 1 in line
  0.535s     A answers #5: S3 is now urgent, number 2 in line
  0.535s     A answers #6: S4 is already waiting, number 1 in line
  0.535s     A answers #7: S3 is already waiting, number 2 in line
  0.535s     A answers #8: S5 waits, number 3 in line
  0.535s     A answers #9: S1 was already given to Ada
  0.535s     A answers #10: urgent waits, number 5 in line

  node  state    entries  voters  pilots in turn   waiting
  A     leading        1  A       Ada (aboard S1)  S4 (urgent), S3 (urgent), S5 (urgent), S2, urgent

  1.000s > ask A finish S1  (#11)
  1.000s > wait 1s
  1.000s     #11 is confirmed by A: Ada is back from S1; Ada takes S4
  1.000s     A answers #11: Ada is back from S1; Ada takes S4

  node  state    entries  voters  pilots in turn   waiting
  A     leading        2  A       Ada (aboard S4)  S3 (urgent), S5 (urgent), S2, urgent

11 requests confirmed, 0 changes of voters, 1 election, 0 crashes.
0 messages sent, 0 lost, 0 repeated.
No promise was broken.
