  0.000s > network loss 0% repeats 0% delay 300ms..300ms
  0.000s > ask B assign Aurora  (#1)
  0.000s > wait 1.2s
  1.200s > crash C
  1.200s > wait 600ms
  1.800s > start C
  1.800s > wait 1.2s
  3.000s > crash C
  3.000s > wait 600ms
  3.600s > start C
  3.600s > wait 1.2s
  4.476s     B leads, in round 3
  4.800s > crash C
  4.800s > wait 600ms
  5.076s     #1 is confirmed by A, B: Ada takes Aurora
  5.076s     B answers #1: Ada takes Aurora
  5.400s > start C
  5.400s > wait 1.2s
  6.600s > crash C
  6.600s > wait 600ms
  7.200s > start C

  node  state    entries  voters   pilots in turn
  A     voting         1  A, B, C  Bo, Ada (aboard Aurora)
  B     leading        1  A, B, C  Bo, Ada (aboard Aurora)
  C     voting         1  A, B, C  Bo, Ada (aboard Aurora)

1 request confirmed, 0 changes of voters, 1 election, 4 crashes.
1,324 messages sent, 207 lost, 0 repeated.
No promise was broken.
