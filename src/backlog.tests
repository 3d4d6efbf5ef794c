fn request(id: Size) -> Request { Request { id, order: :finish("S") } }

test "a reply is owed once, and only for a request that was made here" {
  var backlog = Backlog.new()
  for id in [1, 2] { backlog.hold(request(id), 0) }
  backlog.hold_for_reply(request(1), 0)
  expect backlog.requests.keys() == [1, 2]
  expect backlog.take_owed_reply(1) and not backlog.take_owed_reply(1)
  expect not backlog.take_owed_reply(2)
}

test "a node that's cut off repeats all N requests every N ticks, and fresh ones in between" {
  var backlog = Backlog.new()
  for id in 1..20 { backlog.hold(request(id), 0) }
  backlog.hold(request(20), 15)
  backlog.tick(19)
  expect backlog.next_to_forward(19, is_cut_off: true) == [request(20)]
  expect backlog.next_to_forward(20, is_cut_off: true).size == 20
  expect backlog.next_to_forward(21, is_cut_off: true) == [request(20)]
  expect backlog.next_to_forward(22, is_cut_off: false).size == 20
}
