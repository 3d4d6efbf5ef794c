  0.000s > wait 1s
  0.558s     A leads, in round 1
  1.000s > start D
  1.000s > cut A D
  1.000s > ask A voters +D  (#1)
  1.000s > wait 10s

  node  state      entries  voters   pilots in turn
  A     leading          0  A, B, C  Ada, Bo
  B     voting           0  A, B, C  Ada, Bo
  C     voting           0  A, B, C  Ada, Bo
  D     listening        0  A, B, C  Ada, Bo

 11.000s > repeat 1 at B
 11.000s > wait 10s
 16.050s     B leads, in round 2
 16.050s     B proposes new voters: A, B, C, D
 16.067s     #1 is confirmed by A, B: the voters are A, B, C, D
 16.093s     A answers #1: the voters are A, B, C, D
 16.102s     C leads, in round 3
 16.107s     B answers #1: the voters are A, B, C, D

  node  state    entries  voters      pilots in turn
  A     voting         1  A, B, C, D  Ada, Bo
  B     voting         1  A, B, C, D  Ada, Bo
  C     leading        1  A, B, C, D  Ada, Bo
  D     voting         1  A, B, C, D  Ada, Bo

1 request confirmed, 1 change of voters, 3 elections, 0 crashes.
5,509 messages sent, 859 lost, 0 repeated.
No promise was broken.
