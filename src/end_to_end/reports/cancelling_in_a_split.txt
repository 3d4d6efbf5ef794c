  0.000s > ask Head assign S1  (#1)
  0.000s > wait 2s
  0.557s     Head leads, in round 1
  0.585s     #1 is confirmed by Head, Quay: Ada takes S1
  0.585s     Head answers #1: Ada takes S1
  2.000s > split Tern
  2.000s > ask Tern assign Gone urgent  (#2)
  2.000s > ask Head assign S2  (#3)
  2.000s > wait 1s
  2.043s     #3 is confirmed by Head, Quay: S2 waits, number 1 in line
  2.043s     Head answers #3: S2 waits, number 1 in line
  3.000s > ask Quay cancel Gone  (#4)
  3.000s > wait 1s
  3.064s     #4 is confirmed by Head, Quay: Gone is cancelled
  3.070s     Quay answers #4: Gone is cancelled

  node  state    entries  voters            pilots in turn   waiting
  Head  leading        3  Head, Quay, Tern  Ada (aboard S1)  S2
  Quay  voting         3  Head, Quay, Tern  Ada (aboard S1)  S2
  Tern  voting         1  Head, Quay, Tern  Ada (aboard S1)  -

  4.000s > settle
  4.117s     #2 is confirmed by Head, Quay: Gone was cancelled
  4.137s     Tern answers #2: Gone was cancelled
  4.150s     every request is answered, and every node has caught up
  4.150s > ask Tern finish S1  (#5)
  4.150s > wait 1s
  4.239s     #5 is confirmed by Head, Quay: Ada is back from S1; Ada takes S2
  4.264s     Tern answers #5: Ada is back from S1; Ada takes S2

  node  state    entries  voters            pilots in turn
  Head  leading        5  Head, Quay, Tern  Ada (aboard S2)
  Quay  voting         5  Head, Quay, Tern  Ada (aboard S2)
  Tern  voting         5  Head, Quay, Tern  Ada (aboard S2)

5 requests confirmed, 0 changes of voters, 1 election, 0 crashes.
731 messages sent, 174 lost, 0 repeated.
No promise was broken.
