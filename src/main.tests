// These tests run the real main on a simulated machine.
import server/scenarios { CommandResult, run_command }

const turns: [u8] = embed "../examples/turns.txt"
const split: [u8] = embed "../examples/split.txt"

fn with_tool(scene: fn()) {
  scenarios.run(main, autostart: false, files: [("turns", turns), ("split", split)], scene)
}

// Runs the command with these arguments and this standard input.
pub fn pilots(arguments: Str, input: Str = "") -> CommandResult {
  var result = CommandResult {}
  with_tool(() => { result = run_command(arguments, input: input) })
  result
}

// The answers that nodes gave, in order, without their times.
fn answers(result: CommandResult) -> List<Text> {
  result.stdout.lines().filter(line => line.contains(" answers #")).map(line => "{line[13..]}")
}

test "the example of turns and repeats" with scenarios {
  with_tool(() => {
    result = run_command("run turns")
    expect result.exit_code == 0 and result.stdout.ends_with("No promise was broken.\n")
    expect answers(result) == [
      "Quay answers #1: Ada is off duty",
      "Quay answers #2: Bo takes Aurora",
      "Tern answers #2: Bo takes Aurora",
      "Head answers #3: Aurora was already given to Bo",
      "Head answers #4: Ada is on duty",
      "Tern answers #5: Ada takes Borealis",
    ]
    expect run_command("run turns") == result
  })
}

test "the example of a split during a change of voters" with scenarios {
  with_tool(() => {
    expect answers(run_command("run split")) == [
      "Quay answers #1: Ada takes Aurora",
      "Head answers #2: the voters are Head, Osprey, Petrel",
      "Osprey answers #4: Bo takes Calypso",
      "Quay answers #3: Cy takes Borealis",
    ]
  })
}

test "a storm and its script give the same totals" with scenarios {
  with_tool(() => {
    (totals, verdict) =
      run_command("storm --seed 5 --runs 1 --moves 9").stdout.cut_text("No promise")
    expect verdict == " was broken in 1 storm.\n"
    played = run_command("run -", input: run_command("script 5 --moves 9").stdout)
    expect played.stdout.ends_with("{totals}No promise was broken.\n")
  })
}
