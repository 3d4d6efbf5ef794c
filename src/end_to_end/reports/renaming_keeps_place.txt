  0.000s > ask A assign S1  (#1)
  0.000s > ask A assign Auroa  (#2)
  0.000s > ask A assign S3  (#3)
  0.000s > ask A assign Borelis urgent  (#4)
  0.000s > wait 1s
  0.535s     A leads, in round 1
  0.535s     #1 is confirmed by A: Ada takes S1
  0.535s     #2 is confirmed by A: Auroa waits, number 1 in line
  0.535s     #3 is confirmed by A: S3 waits, number 2 in line
  0.535s     #4 is confirmed by A: Borelis waits, number 1 in line
  0.535s     A answers #1: Ada takes S1
  0.535s     A answers #2: Auroa waits, number 1 in line
  0.535s     A answers #3: S3 waits, number 2 in line
  0.535s     A answers #4: Borelis waits, number 1 in line

  node  state    entries  voters  pilots in turn   waiting
  A     leading        1  A       Ada (aboard S1)  Borelis (urgent), Auroa, S3

  1.000s > ask A rename Auroa Aurora  (#5)
  1.000s > ask A rename Borelis Borealis  (#6)
  1.000s > ask A assign Aurora  (#7)
  1.000s > ask A assign Borealis urgent  (#8)
  1.000s > wait 1s
  1.000s     #5 is confirmed by A: Auroa is now Aurora, number 2 in line
  1.000s     A answers #5: Auroa is now Aurora, number 2 in line
  1.000s     #6 is confirmed by A: Borelis is now Borealis, number 1 in line
  1.000s     #7 is confirmed by A: Aurora is already waiting, number 2 in line
  1.000s     #8 is confirmed by A: Borealis is already waiting, number 1 in line
  1.000s     A answers #6: Borelis is now Borealis, number 1 in line
  1.000s     A answers #7: Aurora is already waiting, number 2 in line
  1.000s     A answers #8: Borealis is already waiting, number 1 in line

  node  state    entries  voters  pilots in turn   waiting
  A     leading        3  A       Ada (aboard S1)  Borealis (urgent), Aurora, S3

  2.000s > ask A finish S1  (#9)
  2.000s > ask A finish Borealis  (#10)
  2.000s > wait 1s
  2.000s     #9 is confirmed by A: Ada is back from S1; Ada takes Borealis
  2.000s     A answers #9: Ada is back from S1; Ada takes Borealis
  2.000s     #10 is confirmed by A: Ada is back from Borealis; Ada takes Aurora
  2.000s     A answers #10: Ada is back from Borealis; Ada takes Aurora

  node  state    entries  voters  pilots in turn       waiting
  A     leading        5  A       Ada (aboard Aurora)  S3

10 requests confirmed, 0 changes of voters, 1 election, 0 crashes.
0 messages sent, 0 lost, 0 repeated.
No promise was broken.
