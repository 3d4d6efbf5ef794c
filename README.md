# pilots

Harbor pilots guide ships into port, and take the jobs in turn from a shared roster. Each shore station and
each cutter, a boat that carries pilots out, keeps a copy of that roster and of the line of waiting ships.
The stations and cutters are called nodes. Any node can ask for a pilot, and the request is confirmed once
a majority of the voting nodes agrees.

This program has the rules that each node follows, and runs them on a simulated network. You write a script
in which messages get lost, nodes crash and the voters change. The program plays it, reports what happened,
and checks that the nodes kept their promises, such as that they never confirm rival rosters.

## A first run

Build the program, and play the script in examples/first.txt:

```
stet build && cp tmp/main tmp/pilots
tmp/pilots run examples/first.txt
```

In that script, three ships ask for two pilots, and the node that leads the voting crashes along the way:

```
pilots Ada Bo
voters Head Quay Tern
ask Quay assign Aurora
wait 1s
crash Head
ask Tern assign Borealis
ask Tern assign Calypso
wait 2s
ask Quay finish Aurora
wait 1s
show
```

This is its report, which is the same every time:

```
  0.000s > ask Quay assign Aurora  (#1)
  0.000s > wait 1s
  0.557s     Head leads, in round 1
  0.585s     #1 is confirmed by Head, Quay: Ada takes Aurora
  0.602s     Quay answers #1: Ada takes Aurora
  1.000s > crash Head
  1.000s > ask Tern assign Borealis  (#2)
  1.000s > ask Tern assign Calypso  (#3)
  1.000s > wait 2s
  1.616s     Quay leads, in round 2
  1.643s     #2 is confirmed by Quay, Tern: Bo takes Borealis
  1.643s     #3 is confirmed by Quay, Tern: Calypso waits, number 1 in line
  1.658s     Tern answers #2: Bo takes Borealis
  1.658s     Tern answers #3: Calypso waits, number 1 in line
  3.000s > ask Quay finish Aurora  (#4)
  3.000s > wait 1s
  3.019s     #4 is confirmed by Quay, Tern: Ada is back from Aurora; Ada takes Calypso
  3.019s     Quay answers #4: Ada is back from Aurora; Ada takes Calypso

  node  state    entries  voters            pilots in turn
  Head  down           1  Head, Quay, Tern  Bo, Ada (aboard Aurora)
  Quay  leading        3  Head, Quay, Tern  Bo (aboard Borealis), Ada (aboard Calypso)
  Tern  voting         3  Head, Quay, Tern  Bo (aboard Borealis), Ada (aboard Calypso)

4 requests confirmed, 0 changes of voters, 2 elections, 1 crash.
459 messages sent, 135 lost, 0 repeated.
No promise was broken.
```

Each line begins with the simulated time. A line with `>` is an action from the script, and the others are
what came of it. The table is each node's own copy of the roster. Head's is behind, since Head is down.

There are two longer examples. The program can also make up runs full of random faults, called storms.

```
tmp/pilots run examples/turns.txt        # turns and repeats, over a poor radio link
tmp/pilots run examples/split.txt        # a split halfway through a change of voters
tmp/pilots storm --runs 1000             # check the promises in 1,000 storms
tmp/pilots script 7 | tmp/pilots run -   # watch the storm whose seed is 7
```

The program exits with 1 if a promise was broken, and with 2 for a mistake in its input.

## What's proved, in short

These promises are proved for the code that the nodes run, with any number of nodes, and however messages
are lost, delayed or repeated:

- No two nodes confirm rival rosters, even if the network splits halfway through a change of voters.
- What has been confirmed survives every crash and change of voters, and no two answers to a request differ.
- Each ship gets the available pilot who is next in turn. If there's none, the ship joins the line, which
  loses no ship and is served from the front.
- A repeated request never uses a second turn.

It's only tested that requests get answered at all. Reading a script, telling that two spellings are one
ship, simulating the network and printing the report are only tested too. The last two sections of this
page have the details, and what the proofs assume.

## Writing a script

Names are single words. A `#` starts a comment at the start of a line or after any kind of space.
Elsewhere it's part of the word, as in `Barge#2`. A script begins by setting up the harbor.

| Line | Meaning |
|-|-|
| `pilots Ada Bo Cy` | The pilots, in their first order. |
| `voters Head Quay Tern` | The stations and cutters that are running, and vote, at first. |
| `newcomers Osprey` | Optional. Nodes that are off until they're started, and have saved nothing. |
| `seed 7` | Optional, and 1 by default. It decides what the network does to each message. |

Its actions follow. Time only passes in `wait` and `settle`.

| Line | Meaning |
|-|-|
| `ask Quay assign Aurora` | Ask Quay for a pilot for the ship Aurora. The first who is on duty and not aboard a ship takes it, and goes to the back. Any who are passed over keep their places. If none is available, the ship waits at the back of the line. Asking again says how it stands now. Requests are numbered from 1. |
| `ask Quay assign Aurora urgent` | The same, but it waits behind only the urgent ships. An ordinary ship that's already waiting moves there. |
| `ask Quay cancel Aurora` | Call off a ship for good, unless it has had a pilot, even one who has finished. It needn't have been asked for yet. |
| `ask Quay rename Auroa Aurora` | Correct a waiting ship's name. It keeps its place and its urgency. The old name is retired, and any new request that has it is told what replaced it. The new name can't be one that's retired, is waiting, has had a pilot or is cancelled. |
| `ask Quay finish Aurora` | That ship's pilot is back, and free again. If they're on duty, they take the first ship in line. If no pilot is aboard that ship, nothing changes. |
| `ask Quay off Ada`, `ask Quay on Ada` | Take a pilot off duty, or put them back on. One who becomes available takes the first ship in line. |
| `ask Quay voters +Osprey -Head` | Have any number of voters join and leave at once. The answer "the voters are …" only comes once a majority of them, or of later voters, has saved the change. |
| `ask Quay withdraw 3` | Call off request 3, unless it's confirmed first. It's a mistake if that isn't an earlier change of voters. |
| `repeat 2 at Tern` | Make request 2 again, at any node. It gets its first answer, even if that was a refusal or things have changed since. |
| `crash Head`, `start Head` | Stop a node, or start it with only what it saved. |
| `split Head Quay` | Cut these nodes off from all the others. |
| `cut Head Quay`, `heal` | Cut one link, or mend all splits and cuts. |
| `network loss 20% repeats 5% delay 10ms..60ms` | What's left out goes back to 0%, 0% and 5ms..25ms. |
| `wait 2s` | Let time pass. |
| `wait until change proposed`, `wait until change confirmed` | Stop just as a leader has done that to a change of voters, before anyone else knows. It gives up after 5s. |
| `settle` | End all faults, start every node and repeat the unanswered requests that a crash lost. Then check that each node answers all it was asked, and that every node catches up. |
| `settle Quay Tern` | The same for just these nodes, which are cut off from the rest. If they include a majority of the voters, they have to answer all but the changes of voters that need the rest. If not, they only have to catch up with each other. Either way, they have to answer a confirmed change if they include a majority of its voters, or of later ones. |
| `show` | Print each node's own copy, and whether it's down, listening, voting, standing for leader or leading. If any copy has a ship waiting, a last column has each node's line. |

NOTES.md has the finer rules, such as when a change of voters has to wait.

### Ships' names

A ship's name stands for one call at the port. Once a ship has had a pilot or been cancelled, its next call
needs another name, such as `Aurora-2`.

Capitals don't matter in a ship's name, in any alphabet. The apostrophes `‘`, `’` and `ʼ` count as `'`.
Invisible characters, such as a soft hyphen or a zero-width space, are left out. Those are the ones that
Unicode calls default ignorable, except that a mark that changes the direction of text is a mistake in the
script. The report spells each ship as the script first did. In pilots' and nodes' names, capitals,
apostrophes and invisible characters all count.

It's a mistake for a ship's name to be `-` or wholly invisible, or to rename a ship `urgent`, since the
report would be misleading. That goes for any spelling of those names.

## Limits

- Any node counts as in contact for half a second after it was last heard. So a change of voters can come
  to rely on one that has only just gone down, whether it's a newcomer or a voter. Among A, B and C,
  `crash C` and then at once `ask A voters -B` makes everything wait for C.
- A newcomer that's cut off from just the leader stays out if only the leader was asked. Repeating the
  request at another voter lets it in.
- A `cancel` that a renaming overtakes cancels nothing, and has to be asked again under the new name.
- Ships' names are compared letter by letter. So `Straße` and `STRASSE` are two ships, and so are names
  that lose an accent in capitals. `Kır` and `Kir` are one, since `KIR` is the capital form of both.
- Any other names that look alike are two ships, and can use two turns. Examples are `O'Neil` and `O´Neil`,
  names with different kinds of dash, and one with a Latin `A` and one with a Cyrillic `А`.
- Only LF or CRLF ends a line of a script, so a comment that ends in a lone CR takes the next line too.
- A node's message to itself isn't counted as sent, but is counted as lost if that node crashes first.

Logs are never shortened, so memory grows with a run, and so does the time that each crash takes to
replay and audit one. A storm of 5,000 moves takes about a second, and one of 40,000 about a minute.

A split takes about as long to run whichever side holds the requests: some 20 seconds for a simulated day
with five voters, which slow/split_day.sh checks. A change of voters that has to wait is looked at again at
every step, so 300 of them that wait for an hour take about 25 seconds.

Joining the back of the line takes constant time, but finding, moving, renaming or removing a waiting ship
takes time in proportion to the line's length. With three nodes, 40,000 ships join in 0.2 seconds. Serving
them all takes about 2 seconds, asking again for each or cancelling each 3, and making each urgent 7.
Renaming each takes a little over twice as long as cancelling each.

## How it works

The nodes agree on a log by Multi-Paxos, one slot at a time. Each entry holds a batch of requests and
names the voters for the next slot. So no slot ever has two voting groups, and any change of voters
takes one entry. Every running node follows the log and takes requests, whether or not it votes. One
that's behind fetches 32 entries at a time, and checks each one's tally against the voters that the one
before named. Nodes keep telling each other how long their logs are, which is how one knows that new
voters have saved their change.

A voter stands for leader when a majority has lost theirs. If a majority is stuck with a request all the
same, the voters take turns to stand until one gets it confirmed. They time that by a shared beat, which
is as slow as the links are, and which stops when no majority is in contact.

| Where | What's there |
|-|-|
| `roster`, `line` and `book` in src/ | The harbor's rules. |
| `replica` | The voting rules. |
| `node`, `backlog`, `contacts` and `pulse` | Elections, retries and catching up, with a node's unconfirmed requests, what it has heard from the others, and the beat. |
| `cluster`, `network` and `simulation` | All the nodes and their messages, and what runs them. |
| `audit` and `model` | The check of each run. The model is kept apart from the harbor's rules, so that one slip can't change both. |
| `parser`, `ship_names`, `script`, `storm` and `report` | Reading, writing, making up and playing scripts. |
| `diary`, `agreement`, `history` and src/cluster/ | Proofs, which aren't built into the program. |
| src/end_to_end/ | Tests of the whole command, with a file for each subject. Each module's own tests are beside it. |
| test/ and slow/ | Scripts that run the built program on large inputs. Those in slow/ are run by hand. |

`stet prove` checks the proofs, and `stet test --scripts` runs the tests.

## What's proved, in detail

These hold for the code that the simulation runs, with any number of nodes, and any order of requests,
deliveries, losses, repeats, crashes and changes of voters. The main claims are in src/cluster.stet, in
src/cluster/ and on `Book.apply`.

### Logs and voters

- No two nodes confirm different entries for the same slot. Two nodes that have applied as many
  entries have the same roster, voters and remembered answers.
- An entry never leaves the log of a node that has confirmed it, even in a crash. A crash leaves the
  node's roster, voters and remembered answers as they were.
- A log holds only requests that were made at some node.
- Each confirmed entry was voted for by a majority of its slot's voters. Those are the first voters,
  changed just as the requests in the earlier entries asked, leaving out any that were withdrawn first.
- The voters that a node lists for `show` are the ones whose votes it counts.

### What a station is told

Here the "later rosters" are those of the node that replied, from then on, and of every node whose log is
at least as long as that node's.

- A node only replies to a request that's in its log, and with the answer that it got there.
- Two replies to one request are the same, whoever gave them and whenever.
- If a node has replied to `assign` that a pilot takes the ship, that pilot was next in turn.
- A pilot who is said to take a ship, at once or from the line, is that ship's pilot in all later rosters.
- A ship that's said to wait, or to be renamed, is never lost. In all later rosters, under its latest
  name, it's in line exactly once, or has had a pilot, or has been cancelled.
- If a node has replied that a ship is renamed, all later rosters have that renaming. Its old name has a
  pilot in no node's roster.
- Once any node has replied that a ship is cancelled, it has a pilot in no node's roster.
- When a node replies "the voters are …", a majority of them, or of later voters, has that change and
  all the entries before it in their saved logs.
- Once any node has replied that a change is withdrawn, that change alters the voters in no node's log.

### Applying a request

- A new request for a new ship gives it the first pilot in the rotation who is on duty and not aboard
  a ship. That pilot goes to the back, and the rest keep their order.
- If there's none, the ship joins the back of the line, or the back of the urgent ships if it's urgent.
  Asking again for a waiting ship only moves it if that makes it urgent. The answer gives its place.
- No ship waits while a pilot is available, and none gets a pilot while another is ahead of it in line.
- It's too late to cancel a ship that has had a pilot. Any other is cancelled, unless the name is retired.
  It leaves the line, the rest keep their order, and any new `assign` for it is refused. Nothing else
  cancels a ship. That cancelling frees no pilot, and changes nobody's duty, is only tested.
- A renaming is refused if the ship isn't waiting, or if the new name is waiting, has had a pilot, is
  cancelled or is retired. Otherwise the ship takes the new name, and the answer gives its place. No
  ship's place or urgency changes, and nor does the order of turns.
- A renamed ship's old name is retired for good, and nothing else retires a name. A new request that uses
  it for a ship changes nothing, and is told what replaced it. One with two retired names is told about
  the first.
- Applying a request again changes nothing, and gives its first answer. A ship that has had a pilot
  uses no more turns, and who that pilot was never changes. No ship has two pilots aboard.
- Finishing a job frees just the pilot aboard that ship. A change of duty sets just the named pilot's.
  If either makes that pilot available, they take the first ship in line, if any, and go to the back.
- A change of voters adds and removes just those that it names, unless it would leave none or has
  been withdrawn.
- A withdrawal is too late if its change was applied before any withdrawal of it. Otherwise that
  change is withdrawn for good, and is refused whatever it asks for.
- The order of turns only changes when a pilot takes a ship. A refusal changes neither the roster, its
  line nor the voters.

### Two smaller things

- Any voter, wherever it is in the list, decides to stand for leader once its own records say that it
  has waited long enough and that a majority has no leader. Keeping those records, and that it then
  stands and is elected, are only tested.
- `run` and `storm` exit with 0 only if no action reported a broken promise, and the audit at the end
  passed. That the audit notices a broken promise is only tested.

### Where the proofs stop

They assume what the simulation provides: nobody forges or alters a message, and what a node saves in a
step is saved whole before it sends anything, and is never lost. A request is known by its number, and a
pilot by name, so those have to be distinct.

A ship is known by its exact name. So one that's asked for as both `Auroa` and `Aurora` counts as two, and
can use two turns, unless it was renamed before the second request was confirmed. That a script's
spellings of one ship, with different capitals, apostrophes or invisible characters, all become the same
name is only tested.

The proofs end at the reply that a node hands over, before it's put into words. They cover only calls that
return, so they don't rule out a panic. And they don't say that anything ever gets confirmed or answered.

## What's only checked or tested

**Progress** is checked by `settle`: each node catches up, and answers all that it was asked since it
last crashed, without being asked again. A storm ends with that check on all the nodes. Along the way,
it usually makes it a few times on a bare majority of the voters. Tests try every bare majority of up
to five voters, and the one that's last in line to lead in some larger groups.

While faults go on, a run doesn't check progress. Tests do, for three and five voters: a steady majority
has to answer within 30 simulated seconds, with up to 300ms of delay, while the rest drop out in generated
rhythms or miss whole kinds of message. Slower links, and more unsteady voters, can make it take longer.

**An audit** checks every run from outside, against a separate model of the harbor:

- As an entry is first confirmed, it counts the votes that were sent, and checks the entry's requests
  and voters. It compares each other node's entry with that one.
- Whenever a node's log grows, even if the node is still behind, it compares the node's rotation, its
  voters, its counts of answers, of ships waiting, urgent, served and cancelled, of names retired and of
  changes withdrawn, and those in the new entries. It checks that no ship waits while a pilot is available.
- Before and after a crash, and at the end of a run, it compares the node's whole log, book and line.
- It compares each reply with the answer that follows from that node's log.
- At each reply that names new voters, it counts who has that change in their log.
- It checks that no change takes effect, either before or after a reply that it's withdrawn.
- It checks that no ship gets a pilot, either before or after a reply that it's cancelled.

The wait for newcomers, that a withdrawal ends it, and that no other answer waits for a handover, are
only tested. So are the simulated faults, the audit itself, reading scripts (with their comments and
spellings), the printed report, and that a seed always gives the same run.
