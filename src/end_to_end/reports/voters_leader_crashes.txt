  0.000s > network loss 20% repeats 20% delay 10ms..60ms
  0.000s > start D
  0.000s > ask B assign Aurora  (#1)
  0.000s > wait 2s
  0.581s     A leads, in round 1
  0.640s     #1 is confirmed by A, B: Ada takes Aurora
  0.793s     B answers #1: Ada takes Aurora
  2.000s > ask B voters +D -A  (#2)
  2.000s > wait until change proposed
  2.081s     A proposes new voters: B, C, D
  2.081s > crash A
  2.081s > ask C assign Borealis  (#3)
  2.081s > wait 3s
  3.098s     C leads, in round 2
  3.098s     C proposes new voters: B, C, D
  3.200s     #2 is confirmed by B, C: the voters are B, C, D
  3.253s     #3 is confirmed by C, D: Bo takes Borealis
  3.253s     C answers #3: Bo takes Borealis
  3.285s     B answers #2: the voters are B, C, D
  5.081s > repeat 1 at D
  5.081s     D answers #1: Ada takes Aurora

  node  state    entries  voters   pilots in turn
  A     down           1  A, B, C  Bo, Ada (aboard Aurora)
  B     voting         3  B, C, D  Ada (aboard Aurora), Bo (aboard Borealis)
  C     leading        3  B, C, D  Ada (aboard Aurora), Bo (aboard Borealis)
  D     voting         3  B, C, D  Ada (aboard Aurora), Bo (aboard Borealis)

3 requests confirmed, 1 change of voters, 2 elections, 1 crash.
1,305 messages sent, 444 lost, 200 repeated.
No promise was broken.
