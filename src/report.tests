import ./ballots { Ballot }
import ./network { Conditions }
import ./node { Harbor }

// No script can have this harbor, where nothing is ever confirmed because nobody votes.
test "a broken promise ends the story" {
  harbor = Harbor { node_count: 1, founders: [], pilots: ["Ada"] }
  commands: List<script.Command> = [
    :act(:ask(0, :assign("Aurora", :ordinary))),
    :act(:settle),
    :show,
  ]
  var lines = List<Text>()
  expect not play(Script { names: ["Head"], harbor, seed: 1, commands }, line => lines.push(line))
  expect lines.last() is some(last) and last.starts_with("BROKEN PROMISE at ")
}

test "a node is shown as leading just if the story has told of its election" (seed: u8, delay: u8) {
  harbor = Harbor { node_count: 3, founders: [0, 1, 2], pilots: ["Ada"] }
  var simulation = Simulation(harbor, seed), elected = List<Ballot>()
  simulation.perform(:network(Conditions { least_delay: 0s, most_delay: Int(delay) * 2ms }))
  for step in 0..200 {
    // Each node is cut off in turn, so there are several elections.
    if step % 50 == 49 {
      simulation.perform(:heal)
      simulation.perform(:split([NodeId(step / 50 % 3)]))
    }

    simulation.perform(:wait(30ms))
    for (_, event) in simulation.take_events() {
      if event is :elected(ballot) { elected.push(ballot) }
    }

    for id, node in simulation.cluster.nodes {
      has_won = node.replica.campaign is some(campaign) and elected.has(campaign.ballot)
      expect (state(simulation, id) == "leading") == has_won
    }
  }
}
