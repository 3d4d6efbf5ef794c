  0.000s > ask A assign S1  (#1)
  0.000s > ask A assign Åland  (#2)
  0.000s > ask A assign S3  (#3)
  0.000s > ask A cancel Åland  (#4)
  0.000s > ask A cancel Åland  (#5)
  0.000s > ask A assign Åland urgent  (#6)
  0.000s > ask A assign S3  (#7)
  0.000s > ask A cancel S1  (#8)
  0.000s > ask A finish S1  (#9)
  0.000s > ask A cancel S1  (#10)
  0.000s > ask A cancel S3  (#11)
  0.000s > ask A finish S3  (#12)
  0.000s > ask A cancel S9  (#13)
  0.000s > ask A assign S9  (#14)
  0.000s > ask A finish S9  (#15)
  0.000s > wait 1s
  0.535s     A leads, in round 1
  0.535s     #1 is confirmed by A: Ada takes S1
  0.535s     #2 is confirmed by A: Åland waits, number 1 in line
  0.535s     #3 is confirmed by A: S3 waits, number 2 in line
  0.535s     #4 is confirmed by A: Åland is cancelled
  0.535s     #5 is confirmed by A: Åland is cancelled
  0.535s     #6 is confirmed by A: Åland was cancelled
  0.535s     #7 is confirmed by A: S3 is already waiting, number 1 in line
  0.535s     #8 is confirmed by A: it's too late to cancel S1, which was given to Ada
  0.535s     #9 is confirmed by A: Ada is back from S1; Ada takes S3
  0.535s     #10 is confirmed by A: it's too late to cancel S1, which was given to Ada
  0.535s     #11 is confirmed by A: it's too late to cancel S3, which was given to Ada
  0.535s     #12 is confirmed by A: Ada is back from S3
  0.535s     #13 is confirmed by A: S9 is cancelled
  0.535s     #14 is confirmed by A: S9 was cancelled
  0.535s     #15 is confirmed by A: no pilot is aboard S9
  0.535s     A answers #1: Ada takes S1
  0.535s     A answers #2: Åland waits, number 1 in line
  0.535s     A answers #3: S3 waits, number 2 in line
  0.535s     A answers #4: Åland is cancelled
  0.535s     A answers #5: Åland is cancelled
  0.535s     A answers #6: Åland was cancelled
  0.535s     A answers #7: S3 is already waiting, number 1 in line
  0.535s     A answers #8: it's too late to cancel S1, which was given to Ada
  0.535s     A answers #9: Ada is back from S1; Ada takes S3
  0.535s     A answers #10: it's too late to cancel S1, which was given to Ada
  0.535s     A answers #11: it's too late to cancel S3, which was given to Ada
  0.535s     A answers #12: Ada is back from S3
  0.535s     A answers #13: S9 is cancelled
  0.535s     A answers #14: S9 was cancelled
  0.535s     A answers #15: no pilot is aboard S9

  node  state    entries  voters  pilots in turn
  A     leading        1  A       Ada

15 requests confirmed, 0 changes of voters, 1 election, 0 crashes.
0 messages sent, 0 lost, 0 repeated.
No promise was broken.
