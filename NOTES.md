# Notes

## Open questions about the spec
None.

## Rules that must always hold
1. Once an assignment is confirmed, no crash or change of voters takes it back.
2. No two nodes ever confirm rival rosters, even if the network splits halfway through a change of
   voters.
3. Nothing is confirmed without the votes of a majority of those who were the voters at that point.
4. Each ship gets the available pilot who is next in turn.
5. A repeated request never uses up a second turn.
6. When the nodes are running and in contact again, every request gets its answer, and every copy of
   the roster catches up.
7. Any majority of the voters that stay running and in contact keeps answering, however often the rest
   come and go, and without being asked twice. The exceptions are a change of voters that has to wait,
   and new voters who have yet to hear of their change.
8. A node only gives the answer to a request that it has confirmed, and every node gives the same one.
9. The voters only change as someone asked, and those that a node shows are those that it counts.
10. The same script or seed always gives the same run.
11. When a change of voters is answered "the voters are …", a majority of them, or of later voters, has
    saved it and every assignment confirmed before it.
12. One ship never uses two turns because of its capitals, its apostrophes or invisible characters. Nor
    does it because its name was corrected, provided that the renaming succeeded.
13. Once any node answers "#N is withdrawn", N never changes the voters, whatever crashes, splits or
    repeats follow.
14. No ship waits while a pilot is available, and no ship gets a pilot while another is ahead of it in
    line.
15. A ship that was told it waits stays in the line, exactly once, through every crash, split and change
    of voters, until it gets a pilot or is cancelled. If it's renamed, that goes for its new name.
16. Once any node answers "S is cancelled", S has no pilot in any node's roster, then or later.
17. Renaming never changes any ship's place in line, its urgency, or the order of the pilots' turns.
18. A confirmed renaming survives every crash, split and change of voters.

## Other rules
- A ship's name stands for one call at the port. A new request for a ship that has had a pilot is a
  repeat, so its next call needs another name, such as `Aurora-2`. So does a cancelled ship's.
- A pilot who is passed over keeps their place, and is first in turn as soon as they're available.
- When no pilot is available, a new ship joins the back of the line, and uses no turn. An urgent one goes
  behind the urgent ships and ahead of all others. So does a waiting ship that becomes urgent.
- Any other `assign` for a waiting ship only gives its place, so an urgent ship stays urgent. Places count
  from 1, as they stand just after that request.
- A pilot whom `finish` or `on` makes available takes the first ship in line within that request. Only
  that request's answer says so: the node that asked for the ship has to `assign` again to find out.
- `finish` for a waiting ship changes nothing.
- `cancel` is too late for a ship that has had a pilot, even if that job is finished. Any other ship is
  cancelled for good, even one that nobody has asked for, and the rest of the line keeps its order.
- A renamed ship's old name is retired for good, so a renaming can't be undone. A new `assign`, `cancel`,
  `finish` or `rename` that has it changes nothing, and is told the name that replaced it at the time,
  even if that has been replaced since. A pilot or a node of the same name isn't affected.
- `rename` is refused for the first of these that applies: OLD is retired, NEW is retired, OLD isn't
  waiting, NEW is in use. A refusal uses up neither name, so the two stay two ships, and can use two turns.
- A name is in use if it's waiting, has had a pilot or is cancelled. The refusal is "Auroa can't be
  renamed: Aurora is already waiting", "… has had a pilot" or "… was cancelled".
- Giving `rename` two spellings of one name is a mistake in the script. So a ship's capitals,
  apostrophes and invisible characters can't be corrected.
- Any kind of space ends a name, and an accented letter is the same whether it's typed as one
  character or two.
- A pilot who takes a ship goes to the back at once, and is unavailable until that job is finished.
- A pilot who goes off duty while aboard still finishes that job, and then stays off duty.
- A refusal is an answer like any other, so repeating that request gives the same refusal. A repeat
  also gives its first place in line and the names of that time, even if they have changed since.
- Requests take effect in the order that they're confirmed, which needn't be the order of asking.
- A node that's down doesn't hear a request. One that crashes forgets the requests it had yet to
  answer, though they may still be confirmed. Repeating one is safe, and gets its answer.
- A node that isn't in touch with a majority of the voters holds new requests until it is, or until it
  can pass them on. It never refuses them for that. Meanwhile, the nodes in reach keep copies. One that
  missed or lost them gets them within 50ms for each request that's held.
- A change of voters waits until each newcomer, and a majority of the new group, is in contact with
  the leader and at most 32 entries behind. Other requests, and later changes, go ahead meanwhile.
- A leader that's still in contact is replaced if a majority of the voters has held a request for too
  long: about 1.6s, or eight messages' delay on slow links. A change of voters only counts at a node
  that's in contact with all those it waits for.
- A later change of voters cancels nothing. Only `withdraw N` does, if it's confirmed before change N,
  even if no node has heard N yet. It's answered "#N is withdrawn", and so is any later withdrawal of N.
- A withdrawn change waits for no newcomer. If a node holds it, or it's repeated, it's confirmed as the
  refusal "this change was withdrawn", whatever it asked for.
- If N was confirmed before any withdrawal of it, even as a refusal or with its answer still to come,
  the answer is "it's too late to withdraw #N", and nothing changes.
- Withdrawing anything but an earlier change of voters is a mistake in the script.
- A confirmed change counts as not answered until the node that was asked knows that rule 11 is met.
  That goes for repeats too. No other answer waits for it, and no message is sent for it.
- A node knows that from the voters' own regular reports, or from having any later entry. So one that
  can't hear a majority of them, or has forgotten their reports in a crash, waits until it has either.
- Changes of voters that are confirmed in one entry count as one, in the summary and for
  `wait until change`, and as none if they leave the voters as they were.
- A change that would leave no voters is refused. Adding a voter again, or removing a node that isn't
  one, does nothing.
- A node that leaves the voters still keeps a copy and takes requests.
- `crash` does nothing to a node that's down, nor `start` to one that's running.
- A repeated message arrives up to 3 seconds after the first. A cut loses every message that's sent
  into it or was on its way, however soon it's healed.
- The summary counts a message as lost, once, only when all its copies have failed to arrive.
- `settle` reports a broken promise if no node's log grows for 30 simulated seconds, once all the
  messages that were on their way have arrived. It allows 100ms more for each node that it leaves out.
- When `settle` names some nodes, they stay cut off from the rest until a `heal`, or a `settle` that
  takes in both sides. Cuts among the rest stay too. Whether they're a majority goes by the voters in
  the longest of their own logs.
- `settle` expects the answer to a confirmed change whenever its nodes include a majority of that
  change's voters, or of later ones in their logs, even if they can't confirm anything new.
- `settle` repeats a lost request at the first of its nodes that the request was ever put to.
- `network` is one setting for all the links, so any `settle` puts it back to its defaults for all.
