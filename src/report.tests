import ./ballots { Ballot }
import ./network { Conditions }
import ./node { Harbor }
import ./parser

// No script can have this harbor, where nothing is ever confirmed because nobody votes.
test "a broken promise ends the story" {
  harbor = Harbor { node_count: 1, founders: [], pilots: ["Ada"] }
  commands: List<script.Command> = [
    :act(:ask(0, :assign("Aurora", :ordinary))),
    :act(:settle),
    :show,
  ]
  var lines = List<Text>()
  expect not play(Script { names: ["Head"], harbor, seed: 1, commands }, line => lines.push(line))
  expect lines.last() is some(last) and last.starts_with("BROKEN PROMISE at ")
}

test "a node is shown as leading just if the story has told of its election" (seed: u8, delay: u8) {
  harbor = Harbor { node_count: 3, founders: [0, 1, 2], pilots: ["Ada"] }
  var simulation = Simulation(harbor, seed), elected = List<Ballot>()
  simulation.perform(:network(Conditions { least_delay: 0s, most_delay: Int(delay) * 2ms }))
  for step in 0..200 {
    // Each node is cut off in turn, so there are several elections.
    if step % 50 == 49 {
      simulation.perform(:heal)
      simulation.perform(:split([NodeId(step / 50 % 3)]))
    }

    simulation.perform(:wait(30ms))
    for (_, event) in simulation.take_events() {
      if event is :elected(ballot) { elected.push(ballot) }
    }

    for id, node in simulation.cluster.nodes {
      has_won = node.replica.campaign is some(campaign) and elected.has(campaign.ballot)
      expect (state(simulation, id) == "leading") == has_won
    }
  }
}

// What this run's report says after its requests, or none if the script is refused.
fn outcome_of(requests: Str) -> List<Text>? {
  parsed = parser.parse("pilots Ada\nvoters A\nask A off Ada\n{requests}\nwait 1s\nshow") catch _ {
    return none
  }

  var lines = List<Text>()
  _ = play(parsed, line => lines.append(line.lines().map(it => "{it}")))
  lines
}

// Tries each of the report's own words as a ship's name.
test "no name makes a renaming read like another answer, or a line look empty" {
  others = outcome_of(
    "ask A assign S\nask A assign S\nask A assign S urgent\nask A cancel S\nask A assign S"
  ) else panic("it's a valid script")

  empty = line_text(Line.new())
  words = Set.of(others.flat_map(line => line.replace(",", "").words().map(it => "{it}")) + [empty])
  answers = others.filter_map(line => line.cut_text(": ").1)
  expect words.has("urgent") and answers.has("S is now urgent, number 1 in line")
  for word in words {
    if outcome_of("ask A assign S\nask A rename S {word}") is some(lines) {
      answer = lines.first_where(line => line.contains("A answers #3: ")) else panic("it did")
      expect not answers.any(other => answer.ends_with(": {other}"))
    }

    if outcome_of("ask A assign {word}") is some(lines) {
      expect not lines.any(line => line.starts_with("  A ") and line.ends_with(" {empty}"))
    }
  }
}
