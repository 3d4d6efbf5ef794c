// Terms for the proof of agreement. None of this is built into the program.
//
// Each node has an imaginary diary of all that it has ever said and heard. replica.stet proves that
// a node keeps the rules below, which are about its own diary alone. agreement.stet proves that
// nodes which keep them can't disagree, as long as whatever is heard was really said.
import ./ballots { Ballot, Promise, Proposal, Tally, Vote }
import ./voters { NodeId }

pub type Fact = promised(Promise) | proposed(Proposal) | voted(Vote)

pub spec fn author(fact: Fact) -> NodeId {
  match fact {
    :promised(promise) => promise.from
    :proposed(proposal) => proposal.ballot.owner
    :voted(vote) => vote.from
  }
}

// Why a leader was entitled to make a proposal: its promises, and the latest vote in them.
pub data Grounds { promises: List<Promise>, unfinished: Proposal? }

pub spec data Diary {
  said: SpecSet<Fact>,
  heard: SpecSet<Fact>,  // This includes what the node said itself.
  grounds: SpecMap<Proposal, Grounds>,
}

pub spec fn Diary.empty() -> Diary {
  Diary { said: SpecSet<Fact>(), heard: SpecSet<Fact>(), grounds: SpecMap<Proposal, Grounds>() }
}

pub spec fn Diary.saying(self, fact: Fact) -> Diary {
  Diary { ..self, said: @said.with_key(fact), heard: @heard.with_key(fact) }
}

pub spec fn Diary.proposing(self, proposal: Proposal, grounds: Grounds) -> Diary {
  Diary { ..@saying(:proposed(proposal)), grounds: @grounds.with_entry(proposal, grounds) }
}

// Nothing was forgotten, and nothing new was heard but the node's own words.
pub spec fn Diary.follows(self, earlier: Diary) -> Bool {
  @said.has_all(earlier.said) and @heard.has_all(earlier.heard) and every fact: Fact {
    if @heard.has(fact) { earlier.heard.has(fact) or @said.has(fact) }
  }
}

pub spec fn has_majority(nodes: [NodeId], voters: [NodeId]) -> Bool {
  2 * voters.count(voter => nodes.has(voter)) > voters.size
}

// Those who decide a slot, going by the log before it.
pub spec fn voters_for(slot: Int, founders: [NodeId], log: [Tally]) -> [NodeId] {
  if 0 < slot <= log.size { log[slot - 1].proposal.entry.next_voters } else { founders }
}

pub spec fn facts_in(tally: Tally) -> [Fact] {
  [Fact.proposed(tally.proposal)] + tally.ayes.map(from => Fact.voted(Vote {
    from,
    slot: tally.proposal.slot,
    ballot: tally.proposal.ballot,
  }))
}

// The node has heard the proposal, and each vote that the tally counts.
pub spec fn Diary.vouches_for(self, tally: Tally) -> Bool {
  @heard.has(:proposed(tally.proposal)) and every from in tally.ayes {
    @heard.has(:voted(Vote { from, slot: tally.proposal.slot, ballot: tally.proposal.ballot }))
  }
}

// A promise is broken by a vote in a lower ballot, unless that's in an earlier slot or the promise
// reported it or a later one.
pub spec fn is_kept(promise: Promise, vote: Vote) -> Bool {
  vote.ballot >= promise.ballot
    or vote.slot < promise.slot
    or (promise.last_vote is some(voted)
      and vote.slot == voted.slot
      and vote.ballot <= voted.ballot)
}

// Of the votes in this slot that the promises report, `latest` is the one with the highest ballot.
pub spec fn is_latest_vote(latest: Proposal?, promises: [Promise], slot: Int) -> Bool {
  (every promise in promises {
    if promise.last_vote is some(voted) and voted.slot == slot {
      latest is some(best) and voted.ballot <= best.ballot
    }
  })
    and if latest is some(best) {
      best.slot == slot and any promise in promises { promise.last_vote == best }
    }
}

// A majority promised this ballot, and the proposal repeats the latest vote that they reported.
pub spec fn Diary.justifies(self, proposal: Proposal, voters: [NodeId]) -> Bool {
  @grounds.get(proposal) is some(grounds)
    and has_majority(grounds.promises.map(promise => promise.from), voters)
    and (every promise in grounds.promises {
      @heard.has(:promised(promise))
        and promise.ballot == proposal.ballot
        and promise.slot <= proposal.slot
    })
    and is_latest_vote(grounds.unfinished, grounds.promises, proposal.slot)
    and if grounds.unfinished is some(unfinished) { proposal.entry == unfinished.entry }
}
