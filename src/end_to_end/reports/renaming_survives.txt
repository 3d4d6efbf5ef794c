  0.000s > start B
  0.000s > ask A off Ada  (#1)
  0.000s > ask A assign Auroa urgent  (#2)
  0.000s > ask A assign S2  (#3)
  0.000s > ask A rename Auroa Aurora  (#4)
  0.000s > wait 1s
  0.535s     A leads, in round 1
  0.535s     #1 is confirmed by A: Ada is off duty
  0.535s     #2 is confirmed by A: Auroa waits, number 1 in line
  0.535s     #3 is confirmed by A: S2 waits, number 2 in line
  0.535s     #4 is confirmed by A: Auroa is now Aurora, number 1 in line
  0.535s     A answers #1: Ada is off duty
  0.535s     A answers #2: Auroa waits, number 1 in line
  0.535s     A answers #3: S2 waits, number 2 in line
  0.535s     A answers #4: Auroa is now Aurora, number 1 in line
  1.000s > ask A voters +B -A  (#5)
  1.000s     A proposes new voters: B
  1.000s > wait 2s
  1.000s     #5 is confirmed by A: the voters are B
  1.044s     A answers #5: the voters are B
  1.526s     B leads, in round 2
  3.000s > crash A
  3.000s > crash B
  3.000s > start B
  3.000s > ask B on Ada  (#6)
  3.000s > ask B assign Auroa  (#7)
  3.000s > wait 3s
  3.526s     B leads, in round 3
  3.526s     #6 is confirmed by B: Ada is on duty; Ada takes Aurora
  3.526s     #7 is confirmed by B: Auroa was renamed Aurora
  3.526s     B answers #6: Ada is on duty; Ada takes Aurora
  3.526s     B answers #7: Auroa was renamed Aurora

  node  state    entries  voters  pilots in turn       waiting
  A     down           2  B       Ada (off)            Aurora (urgent), S2
  B     leading        3  B       Ada (aboard Aurora)  S2

7 requests confirmed, 1 change of voters, 3 elections, 2 crashes.
201 messages sent, 60 lost, 0 repeated.
No promise was broken.
