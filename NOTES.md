# Notes

## Open questions about the spec
- **What is a repeated request?** Here it's either of two things: the same numbered request arriving
  again, at any node, or a new request for a ship that has already been given a pilot. So a ship's
  name stands for one call at the port, and its next call needs another name, such as `Aurora-2`.
  Otherwise a request that was held up in a split could take a turn for a ship that had long gone.
- **Does a pilot who is passed over lose their place?** Here they keep it, so they're first in turn
  as soon as they're available again.
- **Does a ship wait when no pilot is available?** Here it doesn't. It's told so, no turn is used,
  and someone has to make a new request for it.

## Rules that must always hold
1. Once an assignment is confirmed, no crash or change of voters takes it back.
2. No two nodes ever confirm rival rosters, even if the network splits halfway through a change of
   voters.
3. Nothing is confirmed without the votes of a majority of those who were the voters at that point.
4. Each ship gets the available pilot who is next in turn.
5. A repeated request never uses up a second turn.
6. When the nodes are running and in contact again, every request gets its answer, and every copy of
   the roster catches up.
7. The same script or seed always gives the same run.
