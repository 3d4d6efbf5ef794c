test "messages are lost, delayed and repeated about as often as was asked" {
  var network = Network(1)
  network.conditions = Conditions { loss: 20, repeats: 50, least_delay: 10ms, most_delay: 30ms }
  fates = List.filled_by(1000, _ => network.delays(0, 1))
  expect 150 < fates.count(delays => delays.size == 0) < 250
  expect 350 < fates.count(delays => delays.size == 2) < 450
  expect fates.all(
    delays => delays.is_sorted() and (delays.is_empty() or 10ms <= delays[0] <= 30ms)
  )
}

test "a node always reaches itself" {
  var network = Network(1)
  network.conditions = Conditions { loss: 100 }
  network.cut(2, 2)
  expect network.delays(2, 2) == [0s] and network.carries(2, 2, 0)
  expect network.delays(2, 1) == []
}

test "a cut works both ways, on one link, until it's healed" {
  var network = Network(1)
  network.cut(2, 0)
  during = network.era
  expect not network.carries(0, 2, during) and not network.carries(2, 0, during)
  expect network.carries(0, 1, during)
  network.heal([0, 1, 2])
  expect network.carries(0, 2, network.era)
  expect not network.carries(0, 2, during) and network.carries(0, 1, during)
}
