// Decides what becomes of each message. The same seed always gives the same decisions.
import random
import ./voters { NodeId }

pub type Percent = Int where 0 <= it <= 100

pub data Conditions {
  loss: Percent = 0,
  repeats: Percent = 0,
  least_delay: Duration = 5ms,
  most_delay: Duration = 25ms,
} where 0s <= least_delay <= most_delay

// A repeat may come long after the original, when leaders and voters have changed.
const most_repeat_delay = 3s

// A new era begins whenever cuts are mended.
pub type Era = Size

type LinkState = cut | whole_since(Era)

pub type Network {
  pub conditions: Conditions = Conditions {},
  pub readonly era: Era = 0,
  rng: random.Rng,
  links: Map<(NodeId, NodeId), LinkState> = Map(),  // Only those that have ever been cut.
}

pub fn Network.new(seed: Int) -> Network { Network { rng: random.new(seed) } }

// How long each copy of a message takes, shortest first. There are none if it's lost.
pub fn Network.delays(edit self, from: NodeId, to: NodeId) -> List<Duration> {
  if from == to { return [0s] }
  if @rng.below(100) < @conditions.loss { return [] }
  delay = @between(@conditions.least_delay, @conditions.most_delay)
  if @rng.below(100) >= @conditions.repeats { return [delay] }
  [delay, delay + @between(0s, most_repeat_delay)]
}

pub fn Network.between(edit self, least: Duration, most: Duration) -> Duration {
  @rng.between(least.micros(), most.micros()) * 1us
}

// A message only gets through if its link has been whole ever since it was sent.
pub fn Network.carries(self, a: NodeId, b: NodeId, sent_in: Era) -> Bool {
  state = @links.get(link(a, b)) else return true
  state is :whole_since(era) and era <= sent_in
}

pub fn Network.cut(edit self, a: NodeId, b: NodeId) {
  if a != b { @links[link(a, b)] = :cut }
}

// Mends the links that have both of their ends in the group.
pub fn Network.heal(edit self, group: [NodeId]) {
  @era += 1
  for (a, b), edit state in @links {
    if state is :cut and group.has(a) and group.has(b) { state = :whole_since(@era) }
  }
}

fn link(a: NodeId, b: NodeId) -> (NodeId, NodeId) { (min(a, b), max(a, b)) }
