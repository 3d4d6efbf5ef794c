  0.000s > ask A assign S1  (#1)
  0.000s > ask A assign S2  (#2)
  0.000s > ask A cancel S2  (#3)
  0.000s > ask A rename S1 T1  (#4)
  0.000s > ask A rename S2 T2  (#5)
  0.000s > ask A rename S3 T3  (#6)
  0.000s > ask A assign S3  (#7)
  0.000s > ask A assign T3  (#8)
  0.000s > ask A assign T1  (#9)
  0.000s > wait 1s
  0.535s     A leads, in round 1
  0.535s     #1 is confirmed by A: Ada takes S1
  0.535s     #2 is confirmed by A: S2 waits, number 1 in line
  0.535s     #3 is confirmed by A: S2 is cancelled
  0.535s     #4 is confirmed by A: S1 isn't waiting
  0.535s     #5 is confirmed by A: S2 isn't waiting
  0.535s     #6 is confirmed by A: S3 isn't waiting
  0.535s     #7 is confirmed by A: S3 waits, number 1 in line
  0.535s     #8 is confirmed by A: T3 waits, number 2 in line
  0.535s     #9 is confirmed by A: T1 waits, number 3 in line
  0.535s     A answers #1: Ada takes S1
  0.535s     A answers #2: S2 waits, number 1 in line
  0.535s     A answers #3: S2 is cancelled
  0.535s     A answers #4: S1 isn't waiting
  0.535s     A answers #5: S2 isn't waiting
  0.535s     A answers #6: S3 isn't waiting
  0.535s     A answers #7: S3 waits, number 1 in line
  0.535s     A answers #8: T3 waits, number 2 in line
  0.535s     A answers #9: T1 waits, number 3 in line
  1.000s > repeat 6 at A
  1.000s     A answers #6: S3 isn't waiting
  1.000s > ask A finish S1  (#10)
  1.000s > wait 1s
  1.000s     #10 is confirmed by A: Ada is back from S1; Ada takes S3
  1.000s     A answers #10: Ada is back from S1; Ada takes S3

  node  state    entries  voters  pilots in turn   waiting
  A     leading        2  A       Ada (aboard S3)  T3, T1

10 requests confirmed, 0 changes of voters, 1 election, 0 crashes.
0 messages sent, 0 lost, 0 repeated.
No promise was broken.
