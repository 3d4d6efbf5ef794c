  0.000s > ask A assign S1  (#1)
  0.000s > ask A assign Arora  (#2)
  0.000s > ask A assign S3  (#3)
  0.000s > ask A rename Arora Auroa  (#4)
  0.000s > ask A rename Auroa Aurora  (#5)
  0.000s > ask A assign Arora urgent  (#6)
  0.000s > ask A cancel Auroa  (#7)
  0.000s > ask A finish Arora  (#8)
  0.000s > ask A rename Auroa S9  (#9)
  0.000s > ask A rename Aurora Arora  (#10)
  0.000s > ask A rename Auroa Arora  (#11)
  0.000s > wait 1s
  0.535s     A leads, in round 1
  0.535s     #1 is confirmed by A: Ada takes S1
  0.535s     #2 is confirmed by A: Arora waits, number 1 in line
  0.535s     #3 is confirmed by A: S3 waits, number 2 in line
  0.535s     #4 is confirmed by A: Arora is now Auroa, number 1 in line
  0.535s     #5 is confirmed by A: Auroa is now Aurora, number 1 in line
  0.535s     #6 is confirmed by A: Arora was renamed Auroa
  0.535s     #7 is confirmed by A: Auroa was renamed Aurora
  0.535s     #8 is confirmed by A: Arora was renamed Auroa
  0.535s     #9 is confirmed by A: Auroa was renamed Aurora
  0.535s     #10 is confirmed by A: Arora was renamed Auroa
  0.535s     #11 is confirmed by A: Auroa was renamed Aurora
  0.535s     A answers #1: Ada takes S1
  0.535s     A answers #2: Arora waits, number 1 in line
  0.535s     A answers #3: S3 waits, number 2 in line
  0.535s     A answers #4: Arora is now Auroa, number 1 in line
  0.535s     A answers #5: Auroa is now Aurora, number 1 in line
  0.535s     A answers #6: Arora was renamed Auroa
  0.535s     A answers #7: Auroa was renamed Aurora
  0.535s     A answers #8: Arora was renamed Auroa
  0.535s     A answers #9: Auroa was renamed Aurora
  0.535s     A answers #10: Arora was renamed Auroa
  0.535s     A answers #11: Auroa was renamed Aurora
  1.000s > repeat 2 at A
  1.000s     A answers #2: Arora waits, number 1 in line
  1.000s > repeat 4 at A
  1.000s     A answers #4: Arora is now Auroa, number 1 in line

  node  state    entries  voters  pilots in turn   waiting
  A     leading        1  A       Ada (aboard S1)  Aurora, S3

  1.000s > ask A cancel Aurora  (#12)
  1.000s > ask A assign Aurora  (#13)
  1.000s > ask A assign Auroa  (#14)
  1.000s > wait 1s
  1.000s     #12 is confirmed by A: Aurora is cancelled
  1.000s     A answers #12: Aurora is cancelled
  1.000s     #13 is confirmed by A: Aurora was cancelled
  1.000s     #14 is confirmed by A: Auroa was renamed Aurora
  1.000s     A answers #13: Aurora was cancelled
  1.000s     A answers #14: Auroa was renamed Aurora

  node  state    entries  voters  pilots in turn   waiting
  A     leading        3  A       Ada (aboard S1)  S3

14 requests confirmed, 0 changes of voters, 1 election, 0 crashes.
0 messages sent, 0 lost, 0 repeated.
No promise was broken.
