  0.000s > network loss 0% repeats 100% delay 0s..0s
  0.000s > wait 10s
  0.535s     A leads, in round 1
 10.000s > crash A
 10.000s > crash B
 10.000s > wait 5s

0 requests confirmed, 0 changes of voters, 1 election, 2 crashes.
403 messages sent, 0 lost, 403 repeated.
No promise was broken.
