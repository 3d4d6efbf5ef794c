// What nodes tell each other in order to agree on a log. The log has one entry in each slot.
import ./book { Request }
import ./voters { NodeId }

// One attempt to lead. Only its owner uses it, and a higher ballot overrules a lower one.
pub data Ballot { round: Size, owner: NodeId }

pub Ballot is Ordered

// An entry names the voters who decide the next slot. So nodes that agree on the log so far also
// agree on who may add to it, and no slot ever has two voting groups.
pub data Entry { requests: List<Request>, next_voters: List<NodeId> }

pub data Proposal { slot: Size, ballot: Ballot, entry: Entry }

// "I won't vote in any lower ballot. I've got as far as this slot, and this is my last vote in it."
pub data Promise { from: NodeId, ballot: Ballot, slot: Size, last_vote: Proposal? }
  where last_vote is none or (last_vote is some(voted) and voted.ballot < ballot)

// "I've voted for what this ballot proposed for this slot."
pub data Vote { from: NodeId, slot: Size, ballot: Ballot }

// A proposal and those who voted for it. It's confirmed if they're a majority of its slot's voters.
pub data Tally { proposal: Proposal, ayes: List<NodeId> = [] }
