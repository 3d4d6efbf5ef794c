fn status(from: NodeId, stance: Stance, log_size: Size = 0, round: Size = 0) -> Status {
  Status { from, stance, log_size, promised: Ballot { round, owner: 0 } }
}

test "a silent node drops out of contact, but its ballot is remembered" {
  var contacts = Contacts.new()
  contacts.note(status(1, :leading, round: 4))
  for _ in 1..timeout_ticks { contacts.tick() }
  contacts.note(status(2, :following, round: 3))
  expect contacts.all() == [1, 2] and contacts.with_stance(:leading) == [1]
  contacts.tick()
  expect contacts.all() == [2] and contacts.ticks_without_leader() == timeout_ticks
  expect contacts.highest_ballot.round == 4
}

test "entries are fetched from a node that has them and was heard lately" {
  var contacts = Contacts.new()
  contacts.note(status(1, :following, log_size: 9))
  contacts.tick()
  contacts.note(status(2, :following, log_size: 5))
  expect contacts.source_for(4, 3) == 2
  expect contacts.source_for(5, 3) == 1
  expect contacts.source_for(9, 3) is none
}

test "each of the nodes that are heard at every tick is soon asked for entries" {
  var contacts = Contacts.new(), asked = Set<NodeId>()
  for _ in 0..5 {
    for node in [4, 1, 2] { contacts.note(status(node, :following, log_size: 9)) }
    contacts.tick()
    if contacts.source_for(0, 5) is some(source) { asked.add(source) }
  }

  expect asked.keys().sorted() == [1, 2, 4]
}

test "what a node has saved is remembered through a late status, and once it's out of contact" {
  var contacts = Contacts.new()
  contacts.note(status(1, :following, log_size: 9))
  contacts.note(status(1, :following, log_size: 5))
  for _ in 0..timeout_ticks { contacts.tick() }
  expect contacts.all() == [] and contacts.holders_of(8) == [1] and contacts.holders_of(9) == []
}
