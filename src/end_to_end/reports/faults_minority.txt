  0.000s > wait 1s
  0.556s     A leads, in round 1
  1.000s > split D E
  1.000s > wait 2s
  3.000s > ask D assign S1  (#1)
  3.000s > ask D assign S2  (#2)
  3.000s > ask D assign S3 urgent  (#3)
  3.000s > wait 5s
  8.000s > settle D E
  8.000s     they lack a majority, and have only caught up with each other
  8.000s > crash D
  8.000s > settle A B E
  8.000s     they have caught up, and answered all that they can by themselves
  8.000s > wait 1s
  8.125s     #1 is confirmed by A, B, E: Ada takes S1
  8.125s     #2 is confirmed by A, B, E: Bo takes S2
  8.125s     #3 is confirmed by A, B, E: S3 waits, number 1 in line

  node  state    entries  voters         pilots in turn                   waiting
  A     leading        1  A, B, C, D, E  Ada (aboard S1), Bo (aboard S2)  S3 (urgent)
  B     voting         1  A, B, C, D, E  Ada (aboard S1), Bo (aboard S2)  S3 (urgent)
  C     voting         0  A, B, C, D, E  Ada, Bo                          -
  D     down           0  A, B, C, D, E  Ada, Bo                          -
  E     voting         1  A, B, C, D, E  Ada (aboard S1), Bo (aboard S2)  S3 (urgent)

  9.000s > settle
  9.091s     D answers #1: Ada takes S1
  9.091s     D answers #2: Bo takes S2
  9.091s     D answers #3: S3 waits, number 1 in line
  9.150s     every request is answered, and every node has caught up

  node  state    entries  voters         pilots in turn                   waiting
  A     leading        1  A, B, C, D, E  Ada (aboard S1), Bo (aboard S2)  S3 (urgent)
  B     voting         1  A, B, C, D, E  Ada (aboard S1), Bo (aboard S2)  S3 (urgent)
  C     voting         1  A, B, C, D, E  Ada (aboard S1), Bo (aboard S2)  S3 (urgent)
  D     voting         1  A, B, C, D, E  Ada (aboard S1), Bo (aboard S2)  S3 (urgent)
  E     voting         1  A, B, C, D, E  Ada (aboard S1), Bo (aboard S2)  S3 (urgent)

3 requests confirmed, 0 changes of voters, 1 election, 1 crash.
3,684 messages sent, 1,891 lost, 0 repeated.
No promise was broken.
