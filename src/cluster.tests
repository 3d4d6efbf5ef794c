import random
import ./book { Order }
import ./voters { Change }

fn is_one_log(cluster: Cluster) -> Bool {
  logs = cluster.nodes.map(node => node.replica.saved.log.map(tally => tally.proposal.entry))
  longest = logs.max_by(log => log.size) else panic("there are nodes")
  logs.all(log => log == longest[..log.size])
}

test "a crash loses a request that's only held, but not one that's confirmed" {
  var cluster = Cluster(Harbor { node_count: 1, founders: [0], pilots: ["Ada", "Bo"] })
  aurora = Request { id: 1, order: :assign("Aurora", :ordinary) }
  _ = cluster.submit(0, aurora)
  expect cluster.run_alone() == [Reply { id: 1, answer: :roster(:assigned("Ada")) }]
  _ = cluster.submit(0, Request { id: 2, order: :assign("Borealis", :ordinary) })
  for packet in cluster.packets.keys() { cluster.discard(packet) }
  cluster.crash(0)
  expect cluster.nodes[0].replica.campaign is none
  expect cluster.submit(0, aurora).replies == [Reply { id: 1, answer: :roster(:assigned("Ada")) }]
  expect cluster.run_alone() == []
  expect cluster.nodes[0].book.roster.jobs.keys() == ["Aurora"]
}

fn Cluster.run_alone(edit self) -> List<Reply> {
  var replies = List<Reply>()
  for _ in 0..20 {
    _ = @tick(0)
    while @packets.keys().min() is some(packet) {
      replies.append(@deliver(packet).replies)
      @discard(packet)
    }
  }

  replies
}

test "nodes agree when their clocks, messages and crashes follow no order at all" {
  var rng = random.new(each(0..4))
  var cluster = Cluster(Harbor { node_count: 4, founders: [0, 1, 2], pilots: ["Ada", "Bo"] })
  for id in 0..1500 {
    node = rng.below(4)
    _ = cluster.tick(node)
    if rng.below(150) == 0 { cluster.crash(node) }
    if rng.below(30) == 0 {
      change = Change { join: [rng.below(4)], leave: [rng.below(4)] }
      order: Order = if rng.chance(0.5) {
        :change_voters(change)
      } else {
        :assign("Ship-{id}", :ordinary)
      }

      _ = cluster.submit(node, Request { id, order })
    }

    while cluster.packets.size > 20 {
      packet = rng.choice(cluster.packets.keys()) else panic("there are packets")
      if rng.chance(0.8) { _ = cluster.deliver(packet) }
      if rng.chance(0.8) { cluster.discard(packet) }
    }
  }

  expect is_one_log(cluster)
  expect cluster.nodes.all(node => node.replica.saved.log.size >= 10)
}
