# Notes

## Open questions about the spec
None.

## Rules that must always hold
1. What's confirmed, such as an assignment or a renaming, survives every crash, split and change of
   voters. So a ship that was told it waits stays in the line, exactly once and under its latest name,
   until it gets a pilot or is cancelled.
2. No two nodes ever confirm rival rosters, even if the network splits halfway through a change of
   voters. A node only answers a request that it has confirmed, and every node gives the same answer.
3. Nothing is confirmed without the votes of a majority of those who were the voters at that point. The
   voters only change as someone asked, and those that a node shows are those that it counts.
4. Each ship gets the available pilot who is next in turn. No ship waits while a pilot is available, and
   none gets a pilot while another is ahead of it in line.
5. A ship never uses a second turn because a request was repeated, because of its capitals, apostrophes
   or invisible characters, or because it was successfully renamed.
6. Renaming never changes any ship's place in line, its urgency, or the order of the pilots' turns.
7. What's called off stays so, whatever crashes, splits or repeats follow. Once any node answers
   "S is cancelled", S has no pilot in any node's roster, then or later. Once any node answers
   "#N is withdrawn", N never changes the voters.
8. When a change of voters is answered "the voters are …", a majority of them, or of later voters, has
   saved it and every assignment confirmed before it.
9. Any majority of the voters that stay running and in contact keeps answering, however often the rest
   come and go, and without being asked twice. The exceptions are a change of voters that has to wait,
   and new voters who have yet to hear of their change. Once all the nodes are running and in contact,
   every request gets its answer, and every copy of the roster catches up.
10. The same script or seed always gives the same run.

## Other rules
These are the ones that neither SPEC.md nor README.md gives.

### Ships and pilots
- Places in line count from 1, as they stand just after that request.
- When `finish` or `on` gives a waiting ship a pilot, only that request's answer says so. The node that
  asked for the ship has to `assign` again to find out.
- A pilot who goes off duty while aboard still finishes that job, and then stays off duty.
- A retired name is answered with the name that replaced it at the time, even if that has been replaced
  since. A pilot or a node of the same name isn't affected.
- `rename` is refused for the first of these that applies: OLD is retired, NEW is retired, OLD isn't
  waiting, NEW is in use. That last refusal is "Auroa can't be renamed: Aurora is already waiting",
  "… has had a pilot" or "… was cancelled".
- Giving `rename` two spellings of one name is the mistake "listed twice", even in `rename urgent URGENT`.
  So a ship's capitals, apostrophes and invisible characters can't be corrected.
- Any kind of space ends a name, and an accented letter is the same whether it's typed as one
  character or two.

### Requests
- Requests take effect in the order that they're confirmed, which needn't be the order of asking.
- A node that's down doesn't hear a request. One that crashes forgets the requests it had yet to
  answer, though they may still be confirmed.
- A node that isn't in touch with a majority of the voters holds new requests until it is, or until it
  can pass them on. It never refuses them for that. Meanwhile, the nodes in reach keep copies. One that
  missed or lost them gets them within 50ms for each request that's held.
- A majority is stuck, and replaces even a leader that's in contact, once it has held a request for
  about 1.6s, or eight messages' delay on slow links. A change of voters only counts toward that at a
  node that's in contact with all those it waits for.

### Changes of voters
- A change waits until each newcomer, and a majority of the new group, is in contact with the leader
  and at most 32 entries behind. Other requests go ahead meanwhile. So do later changes, which don't
  call it off.
- Adding a voter again, or removing a node that isn't one, does nothing.
- A node only answers a change, or a repeat of it, once it knows that rule 8 is met. It knows that from
  the voters' regular reports, or from having any later entry, and sends no message to find out. So one
  that can't hear a majority of them, or has forgotten their reports in a crash, waits until it has either.
- `withdraw N` is in time even if no node has heard N yet. It's answered "#N is withdrawn", and so is any
  later withdrawal of N. N then waits for no newcomer. If a node holds it, or it's repeated, it's
  confirmed as the refusal "this change was withdrawn".
- The answer is "it's too late to withdraw #N" even if N was confirmed as a refusal, or its own answer is
  still to come.
- Changes that are confirmed in one entry count as one, in the summary and for `wait until change`, and
  as none if they leave the voters as they were.

### The simulation
- `crash` does nothing to a node that's down, nor `start` to one that's running.
- A repeated message arrives up to 3 seconds after the first. A cut loses every message that's sent
  into it or was on its way, however soon it's healed.
- The summary counts a message as lost, once, only when all its copies have failed to arrive.
- `settle` reports a broken promise if no node's log grows for 30 simulated seconds, once all the
  messages that were on their way have arrived. It allows 100ms more for each node that it leaves out.
- When `settle` names some nodes, they stay cut off from the rest until a `heal`, or a `settle` that
  takes in both sides. Cuts among the rest stay too. Whether they're a majority, and which voters count
  as later ones, goes by the longest of their own logs.
- `settle` repeats a lost request at the first of its nodes that the request was ever put to.
- `network` is one setting for all the links, so any `settle` puts it back to its defaults for all.
