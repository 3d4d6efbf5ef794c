// Five replicas, of which the first three are the voters.
fn five_replicas() -> List<Replica> {
  List.filled_by(5, id => Replica.start(Saved.blank(id, [0, 1, 2])))
}

fn assignment(ship: Str) -> Entry {
  Entry { requests: [Request { id: 1, order: :assign(ship, :ordinary) }], next_voters: [0, 1, 2] }
}

fn gather_promises(edit replicas: List<Replica>, leader: NodeId, backers: [NodeId]) {
  ballot = replicas[leader].campaign?.ballot else panic("it isn't standing")
  for backer in backers {
    if replicas[backer].promise(ballot) is some(promise) { replicas[leader].count_promise(promise) }
  }
}

fn elect(edit replicas: List<Replica>, leader: NodeId, backers: [NodeId]) {
  highest = replicas.map(replica => replica.saved.promised).max() else panic("there are five")
  replicas[leader].stand(highest)
  gather_promises(edit replicas, leader, backers)
}

// Returns true if the leader confirms the proposal.
fn gather_votes(edit replicas: List<Replica>, proposal: Proposal, from: [NodeId]) -> Bool {
  for voter in from {
    vote = replicas[voter].vote(proposal) else continue
    if replicas[proposal.ballot.owner].count_vote(vote) { return true }
  }

  false
}

fn Replica.must_propose(edit self, entry: Entry) -> Proposal {
  @propose(entry) else panic("it couldn't propose")
}

fn Replica.crash(edit self) { self = Replica.start(@saved) }

test "it takes a majority to propose, and a majority to confirm" {
  var replicas = five_replicas()
  elect(edit replicas, 0, [0, 0, 3, 4])
  expect replicas[0].propose(assignment("Aurora")) is none
  gather_promises(edit replicas, 0, [1])
  proposal = replicas[0].must_propose(assignment("Aurora"))
  expect replicas[0].propose(assignment("Borealis")) is none
  expect not gather_votes(edit replicas, proposal, [1, 1, 3, 4])
  expect gather_votes(edit replicas, proposal, [2])
  expect replicas[0].saved.log.map(tally => tally.proposal.entry) == [assignment("Aurora")]
}

test "a new leader finishes what the old one confirmed, though everyone crashed" {
  var replicas = five_replicas()
  elect(edit replicas, 0, [0, 1])
  proposal = replicas[0].must_propose(assignment("Aurora"))
  expect gather_votes(edit replicas, proposal, [0, 1])
  for edit replica in replicas { replica.crash() }
  elect(edit replicas, 2, [0, 2])  // Replica 0 has moved on, so its promise doesn't count.
  expect replicas[2].propose(assignment("Borealis")) is none
  gather_promises(edit replicas, 2, [1])
  expect replicas[2].must_propose(assignment("Borealis")).entry == assignment("Aurora")
}

test "an overruled leader can't confirm, even if those who overruled it crash" {
  var replicas = five_replicas()
  elect(edit replicas, 0, [0, 1])
  proposal = replicas[0].must_propose(assignment("Aurora"))
  elect(edit replicas, 2, [1, 2])
  for id in [1, 2] { replicas[id].crash() }
  expect not gather_votes(edit replicas, proposal, [0, 1, 2])
}

test "once the voters change, only the new ones count" {
  var replicas = five_replicas()
  elect(edit replicas, 0, [0, 1, 2])
  change = replicas[0].must_propose(Entry { requests: [], next_voters: [0, 3, 4] })
  expect not gather_votes(edit replicas, change, [0, 3, 4])
  expect gather_votes(edit replicas, change, [1])
  confirmed = copy replicas[0].saved.log[0]
  for id in 1..5 { expect replicas[id].confirm(confirmed) }

  expect replicas[0].propose(assignment("Aurora")) is none
  gather_promises(edit replicas, 0, [3])
  proposal = replicas[0].must_propose(assignment("Aurora"))
  expect not gather_votes(edit replicas, proposal, [0, 1, 2])
  expect gather_votes(edit replicas, proposal, [4])
}

test "a replica that's catching up refuses a gap, and an entry without a majority" {
  var replica = Replica.start(Saved.blank(3, [0, 1, 2]))
  first = Proposal { slot: 0, ballot: Ballot { round: 1, owner: 0 }, entry: assignment("Aurora") }
  expect not replica.confirm(Tally { proposal: Proposal { ..first, slot: 1 }, ayes: [0, 1] })
  expect not replica.confirm(Tally { proposal: first, ayes: [0, 3] })
  expect replica.confirm(Tally { proposal: first, ayes: [0, 1] })
  expect not replica.confirm(Tally { proposal: first, ayes: [0, 1] })
}

test "a promise for an earlier ballot doesn't count" {
  var replicas = five_replicas()
  elect(edit replicas, 0, [0])
  late = replicas[1].promise(replicas[0].saved.promised) else panic("it has promised nothing")
  elect(edit replicas, 0, [0])
  replicas[0].count_promise(late)
  expect not replicas[0].can_propose()
}
