// What a node has heard from the others. It guides who leads, whom to ask for entries, and when a
// change of voters is answered. It may be stale, which can delay an answer but can't make nodes
// disagree.
import ./ballots { Ballot }
import ./voters { NodeId }

// A node is out of contact after this many ticks of silence.
pub const timeout_ticks = 10

pub type Stance = leading | following | adrift

// Each node sends this to every node, itself included, at each tick.
pub data Status {
  from: NodeId,
  stance: Stance,
  log_size: Size,
  promised: Ballot,
  beat: Size = 0,
  is_stuck: Bool = false,  // It holds a request that should have been confirmed by now.
}

data Contact { heard_at: Size, status: Status }

pub type Contacts {
  pub readonly now: Size = 0,            // In ticks since this node started.
  latest: Map<NodeId, Contact> = Map(),  // Only those who are in contact.
  // The most that each has reported, in contact or not.
  pub readonly log_sizes: Map<NodeId, Size> = Map(),
  leader_heard_at: Size = 0,
  pub readonly highest_ballot: Ballot = Ballot { round: 0, owner: 0 },
}

pub fn Contacts.new() -> Contacts { Contacts {} }

pub fn Contacts.tick(edit self) {
  @now += 1
  now = @now
  @latest.retain((_, contact) => now - contact.heard_at < timeout_ticks)
}

pub fn Contacts.note(edit self, status: Status) {
  from = status.from
  @latest[from] = Contact { heard_at: @now, status }
  @log_sizes[from] = max(@log_sizes.get(from) else 0, status.log_size)
  @highest_ballot = max(@highest_ballot, status.promised)
  if status.stance is :leading { @leader_heard_at = @now }
}

pub fn Contacts.ticks_without_leader(self) -> Int { @now - @leader_heard_at }

pub fn Contacts.all(self) -> List<NodeId> { @latest.keys() }

pub fn Contacts.with_stance(self, stance: Stance) -> List<NodeId> {
  @all().filter(node => @latest[node].status.stance == stance)
}

pub fn Contacts.stuck(self) -> List<NodeId> { @all().filter(node => @latest[node].status.is_stuck) }

pub fn Contacts.with_log_of(self, least_size: Int) -> List<NodeId> {
  @all().filter(node => @latest[node].status.log_size >= least_size)
}

// Those who are known to have saved this slot. That can't go stale, since a log never shrinks.
pub fn Contacts.holders_of(self, slot: Int) -> List<NodeId> {
  claim every node in result { @log_sizes.get(node) is some(size) and size > slot }

  @log_sizes.keys().filter(node => @log_sizes[node] > slot)
}

// Of those who have confirmed this slot, the one that was heard from last. Ties go to each node in
// turn, since one that's heard at every tick may still never hear or answer.
pub fn Contacts.source_for(self, slot: Size, node_count: Size) -> NodeId? {
  @with_log_of(slot + 1).max_by(node => (@latest[node].heard_at, node == @now % node_count))
}
