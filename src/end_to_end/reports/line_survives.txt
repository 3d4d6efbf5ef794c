  0.000s > ask A assign S1  (#1)
  0.000s > ask A assign S2  (#2)
  0.000s > ask A assign S3 urgent  (#3)
  0.000s > ask A cancel S4  (#4)
  0.000s > wait 1s
  0.535s     A leads, in round 1
  0.535s     #1 is confirmed by A: Ada takes S1
  0.535s     #2 is confirmed by A: S2 waits, number 1 in line
  0.535s     #3 is confirmed by A: S3 waits, number 1 in line
  0.535s     #4 is confirmed by A: S4 is cancelled
  0.535s     A answers #1: Ada takes S1
  0.535s     A answers #2: S2 waits, number 1 in line
  0.535s     A answers #3: S3 waits, number 1 in line
  0.535s     A answers #4: S4 is cancelled
  1.000s > crash A

  node  state  entries  voters  pilots in turn   waiting
  A     down         1  A       Ada (aboard S1)  S3 (urgent), S2
  D     down         0  A       Ada              -

  1.000s > start A
  1.000s > start D
  1.000s > ask A voters +D -A  (#5)
  1.000s > wait 2s
  1.535s     A leads, in round 2
  1.535s     A proposes new voters: D
  1.535s     #5 is confirmed by A: the voters are D
  1.599s     A answers #5: the voters are D
  2.076s     D leads, in round 3
  3.000s > crash A
  3.000s > ask D finish S1  (#6)
  3.000s > wait 2s
  3.000s     #6 is confirmed by D: Ada is back from S1; Ada takes S3
  3.000s     D answers #6: Ada is back from S1; Ada takes S3
  5.000s > ask D assign S4  (#7)
  5.000s > repeat 2 at D
  5.000s     D answers #2: S2 waits, number 1 in line
  5.000s > wait 1s
  5.000s     #7 is confirmed by D: S4 was cancelled
  5.000s     D answers #7: S4 was cancelled

  node  state    entries  voters  pilots in turn   waiting
  A     down           2  D       Ada (aboard S1)  S3 (urgent), S2
  D     leading        4  D       Ada (aboard S3)  S2

7 requests confirmed, 1 change of voters, 3 elections, 2 crashes.
184 messages sent, 82 lost, 0 repeated.
No promise was broken.
