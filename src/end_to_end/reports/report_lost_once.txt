  0.000s > network loss 0% repeats 100% delay 0s..0s
  0.000s > wait 5s
  0.535s     A leads, in round 1
  5.000s > start B
  5.000s > wait 10s
 15.000s > crash B
 15.000s > wait 5s
 20.000s > crash A
 20.000s > wait 5s

0 requests confirmed, 0 changes of voters, 1 election, 2 crashes.
600 messages sent, 169 lost, 600 repeated.
No promise was broken.
