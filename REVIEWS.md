# Reviews

## 2027-01-06, at 9e65617 (after renaming)

**No bug found.**

### What I tried
All of it ran through the built program.

- The 23 given cases, 3,000 storms with new seeds, and a few storms played back from their scripts.
- 6,000 random scripts with 1 to 8 nodes, every kind of request and fault, up to 70% loss and 4s of delay,
  and names in mixed capitals and three alphabets. Every answer, every repeat and each node's last roster
  matched a model that I wrote for this review. They made 4,671 renamings.
- 3,000 runs with lasting cuts and no `settle`, where a bare majority stays in contact. It always answered.
- `rename` with retired, used, equal, too few and too many names, and racing `assign`, `cancel` and
  `finish`. It sends as many messages as `cancel`.
- Scripts that are empty, cut short, behind a link, not UTF-8 or the program's own output; CRLF, a byte
  order mark and invisible characters; extreme seeds and delays.
- A chain of 100,000 renamings (1.4 s), renaming each of 40,000 waiting ships (7 s), a simulated day
  (6 s), 2,000 pilots, 200 voters, and a name of a million letters.

### For the owner to decide
These follow from the tickets, README.md or NOTES.md, or are left open by them, but could hurt a user. I
ran each with `pilots Ada Bo`, `voters A B C` and `newcomers D`. Where a ship waits, both pilots are out.

1. **A mistyped ship can still use two turns.** If Ada takes `Auroa` before the correction is confirmed,
   `rename Auroa Aurora` gets "Auroa isn't waiting", and `assign Aurora` gets "Bo takes Aurora". The same
   "isn't waiting" comes when the renaming overtakes its `assign` from another node, so it doesn't tell a
   station which happened. Rule 12 in NOTES.md ("however its name is … corrected") only holds for a
   renaming that succeeds. Should the answer name the pilot, or a served ship be renamed too?
2. **A new name that's in use is refused,** which is the open question in NOTES.md. If `Auroa` and
   `Aurora` both wait, each gets a pilot unless one is cancelled. Cancelling `Auroa` loses the earlier
   place, which is the ticket's complaint. Cancelling `Aurora` keeps it, but under the wrong name for good:
   "Auroa can't be renamed: Aurora was cancelled". Should two waiting names be merged?
3. **A cancellation that a renaming overtakes cancels nothing.** With `Auroa` waiting: `split B`,
   `ask B cancel Auroa`, `ask A rename Auroa Aurora`, `wait 1s`, `settle`. B is told "Auroa was renamed
   Aurora", and unless it asks again, the next free pilot goes out to a ship that was called off.
4. **Handing the vote to a newcomer that has just gone down stops everything.** After `start D`, `wait 1s`,
   `crash D` and `ask A voters +D -A -B -C`, nothing was answered in 60s, not even a withdrawal, though
   A, B and C were running.
5. **A renaming made by mistake uses up the right name.** After `rename Aurora Auroa`, both
   `rename Auroa Aurora` and `assign Aurora` get "Aurora was renamed Auroa".
6. **Names that look alike can be two ships.** `O'Neil` and `O’Neil` get a pilot each. So do `Aurora` and
   `Aurora` with a soft hyphen (U+00AD) or a zero-width space (U+200B) in it, as pasted text may have.
   README.md doesn't give these limits. Those that it gives are real: `Straße` and `STRASSE` are two ships,
   as are `Αθηνά` and `ΑΘΗΝΑ`. `Kır` is told "Kir was already given to Ada", and `rename Kir Kır` is a mistake.
7. **A station isn't told when its waiting ship gets a pilot.** If B asked for Z, and A's `finish` gives
   it to Ada, B hears nothing, and its repeat still says "Z waits, number 1 in line".
8. **Two answers read the same.** `rename Auroa urgent` gets "Auroa is now urgent, number 1 in line", just
   as `assign Auroa urgent` would. But the ship is still ordinary, and is now called `urgent`.
