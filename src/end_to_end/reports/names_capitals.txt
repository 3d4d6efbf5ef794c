  0.000s > wait 1s
  0.535s     A leads, in round 1
  1.000s > ask A assign Åland  (#1)
  1.000s > ask A assign Åland  (#2)
  1.000s > wait 1s
  1.000s     #1 is confirmed by A: Ada takes Åland
  1.000s     A answers #1: Ada takes Åland
  1.000s     #2 is confirmed by A: Åland was already given to Ada
  1.000s     A answers #2: Åland was already given to Ada

  node  state    entries  voters  pilots in turn
  A     leading        2  A       Bo, Ada (aboard Åland)

  2.000s > ask A finish Åland  (#3)
  2.000s > ask A off ada  (#4)
  2.000s > wait 1s
  2.000s     #3 is confirmed by A: Ada is back from Åland
  2.000s     A answers #3: Ada is back from Åland
  2.000s     #4 is confirmed by A: there's no pilot called ada
  2.000s     A answers #4: there's no pilot called ada

  node  state    entries  voters  pilots in turn
  A     leading        4  A       Bo, Ada

4 requests confirmed, 0 changes of voters, 1 election, 0 crashes.
0 messages sent, 0 lost, 0 repeated.
No promise was broken.
