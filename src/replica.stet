// The rules that keep nodes in agreement: Multi-Paxos, with one slot open at a time. They're safe
// whenever they're called and in any order, so the timers and retries are left to node.stet.
import ./ballots { Ballot, Entry, Promise, Proposal, Tally, Vote }
import ./voters { NodeId, is_majority }

// All that a node keeps through a crash. It has to be saved before any reply is sent.
pub type Saved {
  pub readonly id: NodeId,
  pub readonly founders: List<NodeId>,  // The voters for the first slot.
  pub readonly log: List<Tally> = [],   // The confirmed entries. The slot after them is open.
  pub readonly promised: Ballot = Ballot { round: 0, owner: 0 },
  pub readonly last_vote: Proposal? = none,  // In the open slot.
}

pub fn Saved.blank(id: NodeId, founders: [NodeId]) -> Saved { Saved { id, founders } }

// Those who decide the open slot.
pub fn Saved.voters(self) -> [NodeId] {
  if @log.last() is some(latest) { latest.proposal.entry.next_voters } else { @founders }
}

// An attempt to lead. A promise covers every later slot too, so a leader only needs more of them
// when the voters change.
pub data Campaign {
  ballot: Ballot,
  promises: List<Promise> = [],
  tally: Tally? = none,  // For what it has proposed in the open slot.
}

pub type Replica { pub readonly saved: Saved, pub readonly campaign: Campaign? = none }

pub fn Replica.start(take saved: Saved) -> Replica { Replica { saved } }

// Starts to campaign, with a ballot that beats the rival's and all that this node has promised.
// Saving it as promised keeps the node from using the same ballot again after a crash.
pub fn Replica.stand(edit self, rival: Ballot) {
  ballot = Ballot { round: max(rival.round, @saved.promised.round) + 1, owner: @saved.id }
  @saved.promised = ballot
  @campaign = Campaign { ballot }
}

pub fn Replica.stand_down(edit self) { @campaign = none }

// Returns none if the node has promised a higher ballot, or has already voted in this one.
pub fn Replica.promise(edit self, ballot: Ballot) -> Promise? {
  if ballot < @saved.promised { return none }
  if @saved.last_vote is some(voted) and voted.ballot >= ballot { return none }
  @saved.promised = ballot
  Promise { from: @saved.id, ballot, slot: @saved.log.size, last_vote: @saved.last_vote }
}

// A promise from a node that's further on doesn't count, since it doesn't say how that node voted
// in the slot that's open here.
pub fn Replica.count_promise(edit self, promise: Promise) {
  edit campaign = @campaign else return
  if promise.ballot != campaign.ballot or promise.slot > @saved.log.size { return }
  campaign.promises.push_unique(promise)
}

pub fn Campaign.backers(self) -> List<NodeId> { @promises.map(promise => promise.from) }

// The backers' latest vote in this slot. It may have been confirmed without the leader knowing.
pub fn Campaign.unfinished(self, slot: Size) -> Proposal? {
  var latest: Proposal? = none
  for promise in @promises {
    voted = promise.last_vote else continue
    if voted.slot != slot { continue }
    if latest is some(rival) and voted.ballot <= rival.ballot { continue }
    latest = voted
  }

  latest
}

// Proposes an entry for the open slot, if a majority has promised and this ballot hasn't proposed
// one yet. An unfinished proposal takes the place of the entry that's wanted.
pub fn Replica.propose(edit self, wanted: Entry) -> Proposal? {
  edit campaign = @campaign else return none
  if campaign.tally is not none or not is_majority(campaign.backers(), @saved.voters()) {
    return none
  }

  slot = @saved.log.size
  unfinished = campaign.unfinished(slot)
  proposal = Proposal { slot, ballot: campaign.ballot, entry: unfinished?.entry else wanted }
  campaign.tally = Tally { proposal }
  proposal
}

// Returns none if the proposal isn't for the open slot, or the node has promised a higher ballot.
pub fn Replica.vote(edit self, proposal: Proposal) -> Vote? {
  if proposal.slot != @saved.log.size or proposal.ballot < @saved.promised { return none }
  @saved.promised = proposal.ballot
  @saved.last_vote = proposal
  Vote { from: @saved.id, slot: proposal.slot, ballot: proposal.ballot }
}

// Returns true if this vote confirmed the open slot.
pub fn Replica.count_vote(edit self, vote: Vote) -> Bool {
  edit campaign = @campaign else return false
  edit tally = campaign.tally else return false
  if vote.slot != tally.proposal.slot or vote.ballot != tally.proposal.ballot { return false }
  tally.ayes.push_unique(vote.from)
  counted = copy tally
  @confirm(counted)
}

// Adds an entry to the log, if it's for the open slot and a majority of that slot's voters voted
// for it. This is the only way that a log changes, whether the node is leading or catching up.
pub fn Replica.confirm(edit self, tally: Tally) -> ignorable Bool {
  if tally.proposal.slot != @saved.log.size or not is_majority(tally.ayes, @saved.voters()) {
    return false
  }

  @saved.log.push(tally)
  @saved.last_vote = none
  if edit @campaign is some(campaign) { campaign.tally = none }
  true
}
