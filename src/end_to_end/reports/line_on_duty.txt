  0.000s > ask A off Ada  (#1)
  0.000s > ask A assign S1  (#2)
  0.000s > ask A assign S2  (#3)
  0.000s > ask A assign S3  (#4)
  0.000s > ask A assign S4  (#5)
  0.000s > ask A off Bo  (#6)
  0.000s > ask A finish S1  (#7)
  0.000s > ask A off Cy  (#8)
  0.000s > ask A on Cy  (#9)
  0.000s > wait 1s
  0.535s     A leads, in round 1
  0.535s     #1 is confirmed by A: Ada is off duty
  0.535s     #2 is confirmed by A: Bo takes S1
  0.535s     #3 is confirmed by A: Cy takes S2
  0.535s     #4 is confirmed by A: S3 waits, number 1 in line
  0.535s     #5 is confirmed by A: S4 waits, number 2 in line
  0.535s     #6 is confirmed by A: Bo is off duty
  0.535s     #7 is confirmed by A: Bo is back from S1
  0.535s     #8 is confirmed by A: Cy is off duty
  0.535s     #9 is confirmed by A: Cy is on duty
  0.535s     A answers #1: Ada is off duty
  0.535s     A answers #2: Bo takes S1
  0.535s     A answers #3: Cy takes S2
  0.535s     A answers #4: S3 waits, number 1 in line
  0.535s     A answers #5: S4 waits, number 2 in line
  0.535s     A answers #6: Bo is off duty
  0.535s     A answers #7: Bo is back from S1
  0.535s     A answers #8: Cy is off duty
  0.535s     A answers #9: Cy is on duty

  node  state    entries  voters  pilots in turn                       waiting
  A     leading        1  A       Ada (off), Bo (off), Cy (aboard S2)  S3, S4

  1.000s > ask A on Ada  (#10)
  1.000s > wait 1s
  1.000s     #10 is confirmed by A: Ada is on duty; Ada takes S3
  1.000s     A answers #10: Ada is on duty; Ada takes S3

  node  state    entries  voters  pilots in turn                             waiting
  A     leading        2  A       Bo (off), Cy (aboard S2), Ada (aboard S3)  S4

10 requests confirmed, 0 changes of voters, 1 election, 0 crashes.
0 messages sent, 0 lost, 0 repeated.
No promise was broken.
