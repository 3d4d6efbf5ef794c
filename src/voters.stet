// The voting group, and how it changes.

// Stations and cutters are numbered from 0.
pub type NodeId = Size

pub data Change { join: List<NodeId> = [], leave: List<NodeId> = [] }

// The group that a change asks for, which may be empty. Newcomers go at the end.
pub spec fn Change.wanted(self, voters: [NodeId]) -> [NodeId] {
  joined(voters, @join).filter(node => not @leave.has(node))
}

spec fn joined(voters: [NodeId], newcomers: [NodeId]) -> [NodeId] {
  claim every node: NodeId {
    result.has(node) == (voters.has(node) or newcomers.has(node))
  }

  last = newcomers.last() else return voters
  earlier = joined(voters, newcomers[..newcomers.size - 1])
  if earlier.has(last) { earlier } else { earlier + [last] }
}

// Returns none if the change would leave no voters, since nothing could ever be confirmed again.
pub fn Change.applied_to(self, voters: [NodeId]) -> List<NodeId>? {
  claim (result is none) == @wanted(voters).is_empty()
  claim if result is some(group) { group == @wanted(voters) }

  // Just those who were asked to join or leave have done so.
  claim if result is some(group) {
    every node: NodeId {
      group.has(node) == ((voters.has(node) or @join.has(node)) and not @leave.has(node))
    }
  }

  // Nobody gets a second vote by joining again.
  claim if result is some(group) {
    every node in group { group.count_of(node) <= max(voters.count_of(node), 1) }
  }

  var group = copy voters
  for done, node in @join {
    invariant group == joined(voters, @join[..done])
    invariant every member in group { group.count_of(member) <= max(voters.count_of(member), 1) }

    group.push_unique(node)
  }

  group.retain(node => not @leave.has(node))
  if group.is_empty() { none } else { group }
}

// Nodes that aren't voters don't count, and nor does a node that's listed again.
pub fn is_majority(nodes: [NodeId], voters: [NodeId]) -> Bool {
  claim result == (2 * voters.count(voter => nodes.has(voter)) > voters.size)

  voters.count(voter => nodes.has(voter)) > voters.size / 2
}

test is_majority {
  [0, 1], [0, 1, 2]    => true
  [0, 1], [0, 1, 2, 3] => false
  [0, 0, 0], [0, 1, 2] => false
  [0, 3, 4], [0, 1, 2] => false
  [0], [0]             => true
  [], []               => false
}

expect Change { join: [1, 3], leave: [0, 4] }.applied_to([0, 1, 2]) == [1, 2, 3]
expect Change { leave: [0] }.applied_to([0]) is none
