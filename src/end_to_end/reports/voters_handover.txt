  0.000s > start D
  0.000s > wait 2s
  0.535s     A leads, in round 1
  2.000s > crash D
  2.000s > ask A assign S1  (#1)
  2.000s > ask A voters +D -A  (#2)
  2.000s > wait 1s
  2.000s     #1 is confirmed by A: Ada takes S1
  2.000s     A proposes new voters: D
  2.000s     A answers #1: Ada takes S1
  2.000s     #2 is confirmed by A: the voters are D
  3.000s > repeat 2 at A
  3.000s > wait 1s

  node  state      entries  voters  pilots in turn
  A     listening        2  D       Bo, Ada (aboard S1)
  D     down             0  A       Ada, Bo

2 requests confirmed, 1 change of voters, 1 election, 1 crash.
122 messages sent, 42 lost, 0 repeated.
Not answered yet: #2.
No promise was broken.
