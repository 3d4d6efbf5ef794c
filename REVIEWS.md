# Reviews

## 2027-01-06, at 9e65617 (after renaming)

**No bug found.**

### What I tried
All of it ran through the built program.

- The 23 given cases, 3,000 storms with new seeds, and a few storms played back from their scripts.
- 6,000 random scripts with 1 to 8 nodes, every kind of request and fault, up to 70% loss and 4s of delay,
  and names in mixed capitals and three alphabets. Every answer, every repeat and each node's last roster
  matched a model that I wrote for this review. They made 4,671 renamings.
- 3,000 runs with lasting cuts and no `settle`, where a bare majority stays in contact. It always answered.
- `rename` with retired, used, equal, too few and too many names, and racing `assign`, `cancel` and
  `finish`. It sends as many messages as `cancel`.
- Scripts that are empty, cut short, behind a link, not UTF-8 or the program's own output; CRLF, a byte
  order mark and invisible characters; extreme seeds and delays.
- A chain of 100,000 renamings (1.4 s), renaming each of 40,000 waiting ships (7 s), a simulated day
  (6 s), 2,000 pilots, 200 voters, and a name of a million letters.

### For the owner to decide
These follow from the tickets, README.md or NOTES.md, or are left open by them, but could hurt a user. I
ran each with `pilots Ada Bo`, `voters A B C` and `newcomers D`. Where a ship waits, both pilots are out.

1. **A mistyped ship can still use two turns.** If Ada takes `Auroa` before the correction is confirmed,
   `rename Auroa Aurora` gets "Auroa isn't waiting", and `assign Aurora` gets "Bo takes Aurora". The same
   "isn't waiting" comes when the renaming overtakes its `assign` from another node, so it doesn't tell a
   station which happened. Rule 12 in NOTES.md ("however its name is … corrected") only holds for a
   renaming that succeeds. Should the answer name the pilot, or a served ship be renamed too?
2. **A new name that's in use is refused,** which is the open question in NOTES.md. If `Auroa` and
   `Aurora` both wait, each gets a pilot unless one is cancelled. Cancelling `Auroa` loses the earlier
   place, which is the ticket's complaint. Cancelling `Aurora` keeps it, but under the wrong name for good:
   "Auroa can't be renamed: Aurora was cancelled". Should two waiting names be merged?
3. **A cancellation that a renaming overtakes cancels nothing.** With `Auroa` waiting: `split B`,
   `ask B cancel Auroa`, `ask A rename Auroa Aurora`, `wait 1s`, `settle`. B is told "Auroa was renamed
   Aurora", and unless it asks again, the next free pilot goes out to a ship that was called off.
4. **Handing the vote to a newcomer that has just gone down stops everything.** After `start D`, `wait 1s`,
   `crash D` and `ask A voters +D -A -B -C`, nothing was answered in 60s, not even a withdrawal, though
   A, B and C were running.
5. **A renaming made by mistake uses up the right name.** After `rename Aurora Auroa`, both
   `rename Auroa Aurora` and `assign Aurora` get "Aurora was renamed Auroa".
6. **Names that look alike can be two ships.** `O'Neil` and `O’Neil` get a pilot each. So do `Aurora` and
   `Aurora` with a soft hyphen (U+00AD) or a zero-width space (U+200B) in it, as pasted text may have.
   README.md doesn't give these limits. Those that it gives are real: `Straße` and `STRASSE` are two ships,
   as are `Αθηνά` and `ΑΘΗΝΑ`. `Kır` is told "Kir was already given to Ada", and `rename Kir Kır` is a mistake.
7. **A station isn't told when its waiting ship gets a pilot.** If B asked for Z, and A's `finish` gives
   it to Ada, B hears nothing, and its repeat still says "Z waits, number 1 in line".
8. **Two answers read the same.** `rename Auroa urgent` gets "Auroa is now urgent, number 1 in line", just
   as `assign Auroa urgent` would. But the ship is still ordinary, and is now called `urgent`.

## 2027-01-06, at 71dd059 (a second look)

**Three bugs found.** None loses or changes a confirmed request. Each script begins with `pilots Ada Bo`.

### Bugs, worst first
1. **One voter that keeps dropping out can stop a healthy majority from answering.**

       voters A B C
       network delay 300ms
       ask B assign Aurora
       wait 1200ms    # Have these four lines 2,000 times.
       crash C
       wait 600ms
       start C

   - Right: "B answers #1: Ada takes Aurora" within seconds. A and B are running and in contact
     throughout, and no message between them is lost. Rule 7 in NOTES.md says that such a majority "keeps
     answering without the rest", and neither of its exceptions applies. B answers at 2.3s if C stays up,
     and at 3.5s if C stays down.
   - Seen: after a simulated hour, "0 requests confirmed", "Not answered yet: #1." and "No promise was
     broken.", with exit code 0. The answer only comes once C stops restarting.
   - It needs no crash. With `wait 1500ms`, `split C`, `wait 200ms`, `heal` as the four lines, there are
     1,999 elections and no answer. Restarts also stall a cluster that has already confirmed a request.
   - On slow links, the timing needn't be exact. With C up for 1000, 1200 or 1500ms and down for 400 or
     600ms, each wait varied by up to 50ms, none of ten seeds answered in two minutes. With `delay 500ms`,
     that goes for 2s up and 200ms to 1s down.
   - On the default network it's rare, but happens: `seed 3` in place of the `network` line, and 1,000
     times `wait 550ms`, `crash A`, `start A`.
2. **A long split takes minutes to run if the smaller side has requests.** After `voters A B C D E`,
   `wait 1s` and `split D E`, have `ask D assign Sn`, `wait 1m`, `ask D finish Sn`, `wait 1m` for n from 1
   to 720, and then `settle`. That's one simulated day.
   - Right: about the 15 s that it takes when A is asked instead. It has the same 1,440 requests, and only
     a tenth more messages. README.md's limits on speed don't give this one.
   - Seen: 157 s. Likewise, an hour's split takes 0.6 s, but 11 s if D holds 1,000 requests.
3. **The summary counts messages that arrived as lost** (minor). Run `voters A B`,
   `network repeats 100% delay 0ms`, `wait 10s`, `crash A`, `crash B`, `wait 5s`.
   - Right: "0 lost", as with `repeats 0%`, since every message arrived at once. Only spare copies missed.
   - Seen: "403 messages sent, 63 lost, 403 repeated."

### What else I tried
All of it ran through the built program, and showed no other bug.

- 4,000 runs of 3 to 11 nodes, with overlapping changes of voters, withdrawals and partial `settle`s, and
  then lasting cuts and up to 3s of delay. Every node with any path to a bare majority answered.
- Every letter with a one-letter form in another case, alone and with three accents (11,560 pairs). Each
  pair was one ship, but for three with an accent after an iota subscript, which isn't a letter itself.
- Persian and Hebrew names, odd lengths of time, and wrong or missing arguments.
- 20,000 changes of voters (3 s), 20,000 `settle`s (2.5 s), 2,000 `show`s, and a handover that waits an
  hour. 5,000 crashes among 10,000 requests take 22 s, which README.md warns of. 40,000 requests at once
  over `delay 2s..4s`, with five voters, take 10 s and 2.3 GB.

### For the owner to decide
These follow from README.md or NOTES.md, or are left open by them. I ran each after `voters A B C`,
`newcomers D` and `wait 1s`.

1. **Removing a voter just after another crashes stops everything.** After `crash C` and
   `ask A voters -B`, nothing was answered in 60s, though A and B were running. Asked a second later, the
   change waits instead. NOTES.md only warns of this for a newcomer.
2. **One cut link can keep a newcomer out.** After `start D`, `cut A D` and `ask B voters +D`, the change
   still waited at 60s, since A leads. D could reach both B and C, and nothing says why it waits.
3. **`settle` revives a request that was never heard, and can undo a later one.** `crash B`,
   `ask B off Ada`, `ask A off Ada`, `wait 1s`, `ask A on Ada`, `wait 1s`, `settle` leaves Ada off duty.
4. **A comment can swallow more than was meant.** `assign Barge #1` and `assign Barge #2` are one ship, so
   the second gets no pilot. A comment that ends in a lone CR or U+2028 silently takes the next line too.
