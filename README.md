# pilots

Shore stations and cutters keep one agreed rotation of harbor pilots, while voters join, leave, crash
and lose contact. This program has the rules that each node follows, a repeatable simulation that
loses, delays and repeats their messages, and a command that drives it.

    stet build && cp tmp/main tmp/pilots

    tmp/pilots run examples/turns.txt        # turns and repeats, over a poor radio link
    tmp/pilots run examples/split.txt        # a split halfway through a change of voters
    tmp/pilots storm --runs 1000             # check the promises in 1,000 random runs
    tmp/pilots script 7 | tmp/pilots run -   # watch the storm whose seed is 7

It exits with 1 if a promise was broken, and with 2 for a mistake in its input.

## Scripts

A script begins by setting up the harbor. Names are single words, and `#` starts a comment.

| Line | Meaning |
|-|-|
| `pilots Ada Bo Cy` | The pilots, in their first order. |
| `voters Head Quay Tern` | The stations and cutters that are running, and vote, at first. |
| `newcomers Osprey` | Optional. Nodes that are off until they're started, and have saved nothing. |
| `seed 7` | Optional, and 1 by default. It decides what the network does to each message. |

Its actions follow. Time only passes in `wait` and `settle`.

| Line | Meaning |
|-|-|
| `ask Quay assign Aurora` | Ask Quay for a pilot for the ship Aurora. Requests are numbered from 1. |
| `ask Quay finish Aurora` | That ship's pilot is back, and free again. |
| `ask Quay off Ada`, `ask Quay on Ada` | Take a pilot off duty, or put them back on. |
| `ask Quay voters +Osprey -Head` | Have any number of voters join and leave at once. |
| `repeat 2 at Tern` | Make request 2 again, at any node. |
| `crash Head`, `start Head` | Stop a node, or start it with only what it saved. |
| `split Head Quay` | Cut these nodes off from all the others. |
| `cut Head Quay`, `heal` | Cut one link, or mend all splits and cuts. |
| `network loss 20% repeats 5% delay 10ms..60ms` | What's left out goes back to 0%, 0% and 5ms..25ms. |
| `wait 2s` | Let time pass. |
| `wait until change proposed`, `wait until change confirmed` | Stop just as a leader has done that to a change of voters, before anyone else knows. It gives up after 5s. |
| `settle` | End all faults, start every node and repeat the unanswered requests that a crash lost. Then check that each node answers all it was asked, and that every node catches up. |
| `settle Quay Tern` | The same for just these nodes, which are cut off from the rest. If they include a majority of the voters, they have to answer all but the changes of voters that need the rest. If not, they only have to catch up with each other. |
| `show` | Print each node's own copy. |

## How it works

The nodes agree on a log by Multi-Paxos, one slot at a time. Each entry holds a batch of requests and
names the voters for the next slot. So no slot ever has two voting groups, and any change of voters
takes one entry. Every running node follows the log, whether or not it votes. One that's behind
fetches 32 entries at a time, and checks each one's tally against the voters that the one before named.

In src/, `replica` has the voting rules, `node` has elections, retries and catching up, and `roster`
and `book` have the harbor's rules. `cluster` holds the nodes and their messages, `simulation` runs
it, and `audit` checks it. `diary` and `agreement` are only there for the proof.

## What's proved

These hold for the code that the simulation runs, with any number of nodes, and any order of requests,
deliveries, losses, repeats, crashes and changes of voters:

- No two nodes confirm different entries for the same slot. Two nodes that have applied as many
  entries have the same roster, voters and remembered answers.
- An entry never leaves the log of a node that has confirmed it, even in a crash.
- Each confirmed entry was voted for by a majority of the voters that the entry before it named, or
  of the first voters if there's none before it.
- Applying a new request for a new ship gives it the first pilot in the rotation who is on duty and
  not aboard a ship. That pilot goes to the back, and the rest keep their order.
- Applying a request again changes nothing, and gives its first answer. A ship that has had a pilot
  uses no more turns, and who that pilot was never changes.

The proof assumes what the simulation provides: nobody forges or alters a message, and what a node
saves in a step is saved whole before it sends anything, and is never lost.

## What's only checked or tested

In every run, an audit counts the votes that were sent, and compares each log, roster and reply with
a separate model of the harbor. That and the tests are all that cover these:

- A reply gives the answer from the node's book, and only once the request is confirmed.
- The log holds only requests that were made, and an entry names the voters that were asked for.
- Finishing a job and going on or off duty make the right pilot available or not.
- Requests get answered, and nodes catch up, once faults end. `settle` checks that.

The wait for newcomers, the simulated network, reading scripts, the printed report, and that a seed
always gives the same run, are only tested. Logs are never shortened, so memory grows with a run.
