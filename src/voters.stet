// The voting group, and how it changes.

// Stations and cutters are numbered from 0.
pub type NodeId = Size

pub data Change { join: List<NodeId> = [], leave: List<NodeId> = [] }

// Returns none if the change would leave no voters, since nothing could ever be confirmed again.
pub fn Change.applied_to(self, voters: [NodeId]) -> List<NodeId>? {
  var group = copy voters
  for node in @join { group.push_unique(node) }
  group.retain(node => not @leave.has(node))
  if group.is_empty() { none } else { group }
}

// Nodes that aren't voters don't count, and nor does a node that's listed again.
pub fn is_majority(nodes: [NodeId], voters: [NodeId]) -> Bool {
  claim result == (2 * voters.count(voter => nodes.has(voter)) > voters.size)

  voters.count(voter => nodes.has(voter)) > voters.size / 2
}

test is_majority {
  [0, 1], [0, 1, 2]    => true
  [0, 1], [0, 1, 2, 3] => false
  [0, 0, 0], [0, 1, 2] => false
  [0, 3, 4], [0, 1, 2] => false
  [0], [0]             => true
  [], []               => false
}

expect Change { join: [1, 3], leave: [0, 4] }.applied_to([0, 1, 2]) == [1, 2, 3]
expect Change { leave: [0] }.applied_to([0]) is none
