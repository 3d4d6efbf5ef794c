// The rules that keep nodes in agreement: Multi-Paxos, with one slot open at a time. They're safe
// whenever they're called and in any order, so the timers and retries are left to node.stet.
import ./ballots { Ballot, Entry, Promise, Proposal, Tally, Vote }
import ./book { Request }
import ./diary {
  Diary, Fact, Grounds, has_majority, is_kept, is_latest_vote, names_wanted_voters, voters_for,
}
import ./voters { NodeId, is_majority }

// All that a node keeps through a crash. It has to be saved before any reply is sent.
pub type Saved {
  pub readonly id: NodeId,
  pub readonly founders: List<NodeId>,  // The voters for the first slot.
  pub readonly log: List<Tally> = [],   // The confirmed entries. The slot after them is open.
  pub readonly promised: Ballot = Ballot { round: 0, owner: 0 },
  pub readonly last_vote: Proposal? = none,  // In the open slot.
  pub readonly diary: ProofOnly<Diary> = proof_only(Diary.empty()),
}
  // A node speaks only for itself.
  claim every fact: Fact {
    if @diary.said.has(fact) { diary.author(fact) == @id }
  }
  // Each entry in its log got the votes of a majority of that slot's voters.
  claim every slot, tally in @log {
    tally.proposal.slot == slot
      and @diary.vouches_for(tally)
      and has_majority(tally.ayes, voters_for(slot, @founders, @log))
  }
  // It has as many entries as it ever said that it had.
  claim every log_size: Size {
    if @diary.said.has(:saved(@id, log_size)) { log_size <= @log.size }
  }
  // It never breaks a promise.
  claim every promise: Promise, vote: Vote {
    if @diary.said.has(:promised(promise)) and @diary.said.has(:voted(vote)) {
      is_kept(promise, vote)
    }
  }
  // It never proposes two things for one slot in one ballot.
  claim every a: Proposal, b: Proposal {
    if @diary.said.has(:proposed(a)) and @diary.said.has(:proposed(b)) {
      if a.slot == b.slot and a.ballot == b.ballot { a == b }
    }
  }
  // It had grounds for each proposal.
  claim every proposal: Proposal {
    if @diary.said.has(:proposed(proposal)) {
      proposal.ballot <= @promised
        and proposal.slot <= @log.size
        and @diary.justifies(proposal, voters_for(proposal.slot, @founders, @log))
    }
  }
  // Each entry that it wrote holds requests that it heard, and names the voters that they ask for.
  claim every proposal: Proposal {
    if @diary.wrote(proposal) { @diary.has_requests(proposal.entry.requests) }
  }
  claim every proposal: Proposal {
    if @diary.wrote(proposal) {
      names_wanted_voters(proposal.entry, proposal.slot, @founders, @log)
    }
  }
  // What it has saved is enough to keep these rules after a crash.
  claim every promise: Promise {
    if @diary.said.has(:promised(promise)) {
      promise.ballot <= @promised
        and promise.slot <= @log.size
        and if promise.last_vote is some(voted) { @diary.heard.has(:proposed(voted)) }
    }
  }
  claim every vote: Vote {
    if @diary.said.has(:voted(vote)) and vote.slot >= @log.size {
      @last_vote is some(voted) and vote.slot == voted.slot and vote.ballot <= voted.ballot
    }
  }
  claim if @last_vote is some(voted) {
    voted.slot == @log.size and voted.ballot <= @promised and @diary.heard.has(:proposed(voted))
  }

// The same node at a later time. Its log has only grown.
pub spec fn Saved.follows(self, earlier: Saved) -> Bool {
  @id == earlier.id
    and @founders == earlier.founders
    and earlier.log.is_prefix_of(@log)
    and @diary.follows(earlier.diary)
}

pub fn Saved.blank(id: NodeId, founders: [NodeId]) -> Saved { Saved { id, founders } }

// Those who decide the open slot.
pub fn Saved.voters(self) -> [NodeId] {
  if @log.last() is some(latest) { latest.proposal.entry.next_voters } else { @founders }
}

// An attempt to lead. A promise covers every later slot too, so a leader only needs more of them
// when the voters change.
pub data Campaign {
  ballot: Ballot,
  promises: List<Promise> = [],
  tally: Tally? = none,  // For what it has proposed in the open slot.
}

pub type Replica { pub readonly saved: Saved, pub readonly campaign: Campaign? = none }
  claim if @campaign is some(campaign) {
    campaign.ballot.owner == @saved.id and campaign.ballot <= @saved.promised
  }
  claim if @campaign is some(campaign) {
    every promise in campaign.promises {
      @saved.diary.heard.has(:promised(promise))
        and promise.ballot == campaign.ballot
        and promise.slot <= @saved.log.size
    }
  }
  claim if @campaign is some(campaign) {
    if campaign.tally is some(tally) {
      @saved.diary.vouches_for(tally)
    } else {
      every proposal: Proposal {
        if @saved.diary.said.has(:proposed(proposal)) and proposal.ballot == campaign.ballot {
          proposal.slot < @saved.log.size
        }
      }
    }
  }
  claim every method except [hear] { @saved.follows(old @saved) }

pub fn Replica.start(take saved: Saved) -> Replica { Replica { saved } }

// Writes what a message says in the diary. It does nothing at run time.
pub fn Replica.hear(
  edit self,
  facts: ProofOnly<SpecSet<Fact>>,
  requests: ProofOnly<SpecSet<Request>>,
) {
  @saved.diary = proof_only(
    Diary {
      ..@saved.diary,
      heard: @saved.diary.heard.union(facts),
      requests: @saved.diary.requests.union(requests),
    }
  )
}

// How many entries this node may tell the others that it has saved.
pub fn Replica.report_log_size(edit self) -> Size {
  claim @saved.diary.heard.has(:saved(@saved.id, result))

  @saved.diary = proof_only(@saved.diary.saying(:saved(@saved.id, @saved.log.size)))
  @saved.log.size
}

// Starts to campaign, with a ballot that beats the rival's and all that this node has promised.
// Saving it as promised keeps the node from using the same ballot again after a crash.
pub fn Replica.stand(edit self, rival: Ballot) {
  ballot = Ballot { round: max(rival.round, @saved.promised.round) + 1, owner: @saved.id }
  @saved.promised = ballot
  @campaign = Campaign { ballot }
}

pub fn Replica.stand_down(edit self) { @campaign = none }

// Returns none if the node has promised a higher ballot, or has already voted in this one.
pub fn Replica.promise(edit self, ballot: Ballot) -> Promise? {
  claim if result is some(promise) { @saved.diary.heard.has(:promised(promise)) }

  if ballot < @saved.promised { return none }
  if @saved.last_vote is some(voted) and voted.ballot >= ballot { return none }
  @saved.promised = ballot
  promise = Promise { from: @saved.id, ballot, slot: @saved.log.size, last_vote: @saved.last_vote }
  @saved.diary = proof_only(@saved.diary.saying(:promised(promise)))
  promise
}

// A promise from a node that's further on doesn't count, since it doesn't say how that node voted
// in the slot that's open here.
pub fn Replica.count_promise(edit self, promise: Promise) {
  proved require @saved.diary.heard.has(:promised(promise))

  edit campaign = @campaign else return
  if promise.ballot != campaign.ballot or promise.slot > @saved.log.size { return }
  campaign.promises.push_unique(promise)
}

pub fn Campaign.backers(self) -> List<NodeId> { @promises.map(promise => promise.from) }

// The backers' latest vote in this slot. It may have been confirmed without the leader knowing.
pub fn Campaign.unfinished(self, slot: Size) -> Proposal? {
  claim is_latest_vote(result, @promises, slot)

  var latest: Proposal? = none
  for promise in @promises {
    voted = promise.last_vote else continue
    if voted.slot != slot { continue }
    if latest is some(rival) and voted.ballot <= rival.ballot { continue }
    latest = voted
  }

  latest
}

// True if a majority has promised, and this ballot has yet to propose anything for the open slot.
pub fn Replica.can_propose(self) -> Bool {
  campaign = @campaign else return false
  campaign.tally is none and is_majority(campaign.backers(), @saved.voters())
}

// An unfinished proposal takes the place of the entry that's wanted.
pub fn Replica.propose(edit self, wanted: Entry) -> Proposal? {
  proved require @saved.diary.has_requests(wanted.requests)
  proved require names_wanted_voters(wanted, @saved.log.size, @saved.founders, @saved.log)

  if not @can_propose() { return none }
  edit campaign = @campaign else panic("it can propose, so it has a campaign")
  slot = @saved.log.size
  unfinished = campaign.unfinished(slot)
  spec grounds = Grounds { promises: campaign.promises, unfinished }
  proposal = Proposal { slot, ballot: campaign.ballot, entry: unfinished?.entry else wanted }
  campaign.tally = Tally { proposal }
  @saved.diary = proof_only(@saved.diary.proposing(proposal, grounds))
  proposal
}

// Returns none if the proposal isn't for the open slot, or the node has promised a higher ballot.
pub fn Replica.vote(edit self, proposal: Proposal) -> Vote? {
  proved require @saved.diary.heard.has(:proposed(proposal))
  claim if result is some(vote) { @saved.diary.heard.has(:voted(vote)) }

  if proposal.slot != @saved.log.size or proposal.ballot < @saved.promised { return none }
  @saved.promised = proposal.ballot
  @saved.last_vote = proposal
  vote = Vote { from: @saved.id, slot: proposal.slot, ballot: proposal.ballot }
  @saved.diary = proof_only(@saved.diary.saying(:voted(vote)))
  vote
}

// Returns true if this vote confirmed the open slot.
pub fn Replica.count_vote(edit self, vote: Vote) -> Bool {
  proved require @saved.diary.heard.has(:voted(vote))

  edit campaign = @campaign else return false
  edit tally = campaign.tally else return false
  if vote.slot != tally.proposal.slot or vote.ballot != tally.proposal.ballot { return false }
  tally.ayes.push_unique(vote.from)
  counted = copy tally
  @confirm(counted)
}

// Adds an entry to the log, if it's for the open slot and a majority of that slot's voters voted
// for it. This is the only way that a log changes, whether the node is leading or catching up.
pub fn Replica.confirm(edit self, tally: Tally) -> ignorable Bool {
  proved require @saved.diary.vouches_for(tally)

  if tally.proposal.slot != @saved.log.size or not is_majority(tally.ayes, @saved.voters()) {
    return false
  }

  @saved.log.push(tally)
  @saved.last_vote = none
  if edit @campaign is some(campaign) { campaign.tally = none }
  true
}
