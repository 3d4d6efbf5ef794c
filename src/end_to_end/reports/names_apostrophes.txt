  0.000s > ask A assign O'Neil  (#1)
  0.000s > ask A assign O'Neil  (#2)
  0.000s > ask A assign ONeil  (#3)
  0.000s > ask A assign L’Etoile  (#4)
  0.000s > ask A assign L’Etoile urgent  (#5)
  0.000s > ask A finish O'Neil  (#6)
  0.000s > ask A cancel L’Etoile  (#7)
  0.000s > wait 1s
  0.535s     A leads, in round 1
  0.535s     #1 is confirmed by A: Ada takes O'Neil
  0.535s     #2 is confirmed by A: O'Neil was already given to Ada
  0.535s     #3 is confirmed by A: Bo takes ONeil
  0.535s     #4 is confirmed by A: L’Etoile waits, number 1 in line
  0.535s     #5 is confirmed by A: L’Etoile is now urgent, number 1 in line
  0.535s     #6 is confirmed by A: Ada is back from O'Neil; Ada takes L’Etoile
  0.535s     #7 is confirmed by A: it's too late to cancel L’Etoile, which was given to Ada
  0.535s     A answers #1: Ada takes O'Neil
  0.535s     A answers #2: O'Neil was already given to Ada
  0.535s     A answers #3: Bo takes ONeil
  0.535s     A answers #4: L’Etoile waits, number 1 in line
  0.535s     A answers #5: L’Etoile is now urgent, number 1 in line
  0.535s     A answers #6: Ada is back from O'Neil; Ada takes L’Etoile
  0.535s     A answers #7: it's too late to cancel L’Etoile, which was given to Ada

  node  state    entries  voters  pilots in turn
  A     leading        1  A       Bo (aboard ONeil), Ada (aboard L’Etoile)

7 requests confirmed, 0 changes of voters, 1 election, 0 crashes.
0 messages sent, 0 lost, 0 repeated.
No promise was broken.
