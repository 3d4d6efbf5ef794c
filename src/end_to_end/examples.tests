// The scripts in examples/ do what their comments and README.md say.
import server/scenarios
import ../main { pilots }
import ./playing { Report, report_of }

with scenarios

const readme: Str = embed "../../README.md"
const first: Str = embed "../../examples/first.txt"
const turns: [u8] = embed "../../examples/turns.txt"
const split: [u8] = embed "../../examples/split.txt"

fn play_file(script: [u8]) -> Report {
  report_of(pilots("run script", files: [("script", script)]))
}

test "README.md shows the first example and its whole report" {
  expect readme.contains("```\n{first}```")
  expect readme.contains("```\n{play_file(first).text}```")
}

test "the example of turns and repeats" {
  report = play_file(turns)
  expect report.answers() == [
    "Quay answers #1: Ada is off duty",
    "Quay answers #2: Bo takes Aurora",
    "Tern answers #2: Bo takes Aurora",
    "Head answers #3: Aurora was already given to Bo",
    "Head answers #4: Ada is on duty",
    "Tern answers #5: Ada takes Borealis",
  ]

  expect play_file(turns) == report
}

test "the example of a split during a change of voters" {
  expect play_file(split).answers() == [
    "Quay answers #1: Ada takes Aurora",
    "Head answers #2: the voters are Head, Osprey, Petrel",
    "Osprey answers #4: Bo takes Calypso",
    "Quay answers #3: Cy takes Borealis",
  ]
}
