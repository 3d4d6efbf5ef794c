// Terms for the proof of agreement. None of this is built into the program.
//
// Each node has an imaginary diary of all that it has ever said and heard. replica.stet proves that
// a node keeps the rules below, which are about its own diary alone. agreement.stet proves that
// nodes which keep them can't disagree, as long as whatever is heard was really said.
import ./ballots { Ballot, Entry, Promise, Proposal, Tally, Vote }
import ./book { Request, voters_after }
import ./voters { NodeId }

pub type Fact =
  | promised(Promise)
  | proposed(Proposal)
  | voted(Vote)
  | saved(from: NodeId, log_size: Size)

pub spec fn author(fact: Fact) -> NodeId {
  match fact {
    :promised(promise) => promise.from
    :proposed(proposal) => proposal.ballot.owner
    :voted(vote) => vote.from
    :saved(from, _) => from
  }
}

// Why a leader was entitled to make a proposal: its promises, and the latest vote in them.
pub data Grounds { promises: List<Promise>, unfinished: Proposal? }

pub spec data Diary {
  said: SpecSet<Fact>,
  heard: SpecSet<Fact>,  // This includes what the node said itself.
  grounds: SpecMap<Proposal, Grounds>,
  requests: SpecSet<Request>,  // Those that were made at this node, or passed on to it.
}

pub spec fn Diary.empty() -> Diary {
  Diary {
    said: SpecSet<Fact>(),
    heard: SpecSet<Fact>(),
    grounds: SpecMap<Proposal, Grounds>(),
    requests: SpecSet<Request>(),
  }
}

pub spec fn Diary.saying(self, fact: Fact) -> Diary {
  Diary { ..self, said: @said.with_key(fact), heard: @heard.with_key(fact) }
}

pub spec fn Diary.proposing(self, proposal: Proposal, grounds: Grounds) -> Diary {
  Diary { ..@saying(:proposed(proposal)), grounds: @grounds.with_entry(proposal, grounds) }
}

// Nothing was forgotten, and nothing new was heard but the node's own words.
pub spec fn Diary.follows(self, earlier: Diary) -> Bool {
  @requests == earlier.requests
    and @said.has_all(earlier.said)
    and @heard.has_all(earlier.heard)
    and every fact: Fact {
      if @heard.has(fact) { earlier.heard.has(fact) or @said.has(fact) }
    }
}

pub spec fn has_majority(nodes: [NodeId], voters: [NodeId]) -> Bool {
  2 * voters.count(voter => nodes.has(voter)) > voters.size
}

// Those who decide a slot, going by the log before it.
pub spec fn voters_for(slot: Int, founders: [NodeId], log: [Tally]) -> [NodeId] {
  if 0 < slot <= log.size { log[slot - 1].proposal.entry.next_voters } else { founders }
}

// The requests in a log's first slots, in order.
pub spec fn requests_in(log: [Tally], slots: Int) -> [Request] {
  if 0 < slots <= log.size {
    requests_in(log, slots - 1) + log[slots - 1].proposal.entry.requests
  } else {
    []
  }
}

pub proof fn same_entries_same_requests(a: [Tally], b: [Tally], slots: Int) {
  require slots <= a.size, slots <= b.size
  require every slot in 0..slots { a[slot].proposal.entry == b[slot].proposal.entry }

  about requests_in(a, slots), requests_in(b, slots)
  claim requests_in(a, slots) == requests_in(b, slots)
}

pub proof fn requests_only_grow(log: [Tally], fewer: Int, more: Int) {
  require 0 <= fewer <= more <= log.size
  claim requests_in(log, fewer).is_prefix_of(requests_in(log, more))
}

// The entry names the voters that its requests, and those in the log before it, have asked for.
pub spec fn names_wanted_voters(entry: Entry, slot: Int, founders: [NodeId], log: [Tally]) -> Bool {
  entry.next_voters == voters_after(founders, requests_in(log, slot) + entry.requests)
}

pub spec fn facts_in(tally: Tally) -> [Fact] {
  [Fact.proposed(tally.proposal)] + tally.ayes.map(from => Fact.voted(Vote {
    from,
    slot: tally.proposal.slot,
    ballot: tally.proposal.ballot,
  }))
}

// The node has heard the proposal, and each vote that the tally counts.
pub spec fn Diary.vouches_for(self, tally: Tally) -> Bool {
  @heard.has(:proposed(tally.proposal)) and every from in tally.ayes {
    @heard.has(:voted(Vote { from, slot: tally.proposal.slot, ballot: tally.proposal.ballot }))
  }
}

// A promise is broken by a vote in a lower ballot, unless that's in an earlier slot or the promise
// reported it or a later one.
pub spec fn is_kept(promise: Promise, vote: Vote) -> Bool {
  vote.ballot >= promise.ballot
    or vote.slot < promise.slot
    or (promise.last_vote is some(voted)
      and vote.slot == voted.slot
      and vote.ballot <= voted.ballot)
}

// Of the votes in this slot that the promises report, `latest` is the one with the highest ballot.
pub spec fn is_latest_vote(latest: Proposal?, promises: [Promise], slot: Int) -> Bool {
  (every promise in promises {
    if promise.last_vote is some(voted) and voted.slot == slot {
      latest is some(best) and voted.ballot <= best.ballot
    }
  })
    and if latest is some(best) {
      best.slot == slot and any promise in promises { promise.last_vote == best }
    }
}

// A majority promised this ballot, and the proposal repeats the latest vote that they reported.
pub spec fn Diary.justifies(self, proposal: Proposal, voters: [NodeId]) -> Bool {
  @grounds.get(proposal) is some(grounds)
    and has_majority(grounds.promises.map(promise => promise.from), voters)
    and (every promise in grounds.promises {
      @heard.has(:promised(promise))
        and promise.ballot == proposal.ballot
        and promise.slot <= proposal.slot
    })
    and is_latest_vote(grounds.unfinished, grounds.promises, proposal.slot)
    and if grounds.unfinished is some(unfinished) { proposal.entry == unfinished.entry }
}

// The node made this proposal up, and didn't take it over from an earlier leader.
pub spec fn Diary.wrote(self, proposal: Proposal) -> Bool {
  @said.has(:proposed(proposal))
    and @grounds.get(proposal) is some(grounds)
    and grounds.unfinished is none
}

pub spec fn Diary.has_requests(self, requests: [Request]) -> Bool {
  every request in requests { @requests.has(request) }
}
