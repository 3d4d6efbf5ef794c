  0.000s > wait 1s
  0.564s     A leads, in round 1
  1.000s > crash C
  1.000s > ask A voters -B  (#1)
  1.000s     A proposes new voters: A, C
  1.000s > wait 1s
  1.028s     #1 is confirmed by A, B: the voters are A, C
  2.000s > ask B assign Aurora  (#2)
  2.000s > wait 10s

  node  state      entries  voters   pilots in turn
  A     voting           1  A, C     Ada, Bo
  B     listening        1  A, C     Ada, Bo
  C     down             0  A, B, C  Ada, Bo

 12.000s > start C
 12.000s > wait 2s
 12.094s     A answers #1: the voters are A, C
 12.554s     A leads, in round 2
 12.573s     #2 is confirmed by A, C: Ada takes Aurora
 12.581s     B answers #2: Ada takes Aurora

  node  state      entries  voters  pilots in turn
  A     leading          2  A, C    Bo, Ada (aboard Aurora)
  B     listening        2  A, C    Bo, Ada (aboard Aurora)
  C     voting           2  A, C    Bo, Ada (aboard Aurora)

2 requests confirmed, 1 change of voters, 2 elections, 1 crash.
1,716 messages sent, 442 lost, 0 repeated.
No promise was broken.
