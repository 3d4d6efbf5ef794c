const three: List<NodeId> = [0, 1, 2]

// How many beats begin in this many ticks, if these nodes keep up.
fn Pulse.run(edit self, ticks: Int, nodes: [NodeId]) -> Int {
  var begun = 0
  for _ in 0..ticks {
    if @tick(three) { begun += 1 }
    for node in nodes { @note(node, @beat) }
  }

  begun
}

test "a majority keeps the beat going, and a minority with listeners doesn't" {
  var pulse = Pulse.new()
  expect pulse.run(40, [0, 2]) == 10 and pulse.beat == 9
  expect pulse.run(40, [0, 3, 4]) == 1 and pulse.beat == 10
}

test "a node that's behind skips to the latest beat, and late news of an earlier one is ignored" {
  var pulse = Pulse.new()
  _ = pulse.run(10, [0])
  pulse.note(1, 500)
  pulse.note(2, 499)
  expect pulse.run(40, []) == 1 and pulse.beat == 500
}

test "each voter has a turn, and no two at once" {
  var pulse = Pulse.new(), holders = List<NodeId>()
  for beat in 0..4 * beats_per_turn {
    pulse.note(0, beat)
    holders.append(three.filter(rank => pulse.is_turn_of(rank, three.size)))
  }

  expect holders == [0, 1, 2, 0].flat_map(rank => List.filled(beats_per_turn, NodeId(rank)))
}

test "a node is stuck once it has watched one request for eight beats, and still holds it" {
  request = Request { id: 1, order: :finish("S") }
  var pulse = Pulse.new(), backlog = Backlog.new()
  backlog.hold(request, 0)
  for _ in 0..=8 {
    expect not pulse.is_stuck(backlog)
    pulse.keep_watch([request])
  }

  expect pulse.is_stuck(backlog) and not pulse.is_stuck(Backlog.new())
}
