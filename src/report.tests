import ./node { Harbor }

// No script can have this harbor, where nothing is ever confirmed because nobody votes.
test "a broken promise ends the story" {
  harbor = Harbor { node_count: 1, founders: [], pilots: ["Ada"] }
  commands: List<script.Command> = [:act(:ask(0, :assign("Aurora"))), :act(:settle), :show]
  var lines = List<Text>()
  expect not play(Script { names: ["Head"], harbor, seed: 1, commands }, line => lines.push(line))
  expect lines.last() is some(last) and last.starts_with("BROKEN PROMISE at ")
}
