// These tests run the real main on a simulated machine.
import server/scenarios { CommandResult, run_command }

const turns: [u8] = embed "../examples/turns.txt"
const split: [u8] = embed "../examples/split.txt"

fn with_tool(scene: fn()) {
  scenarios.run(main, autostart: false, files: [("turns", turns), ("split", split)], scene)
}

// Runs the command with these arguments and this standard input.
pub fn pilots(arguments: Str, input: Str = "") -> CommandResult {
  var result = CommandResult {}
  with_tool(() => { result = run_command(arguments, input: input) })
  result
}

// The answers that nodes gave, in order, without their times.
fn answers(result: CommandResult) -> List<Text> {
  result.stdout.lines().filter(line => line.contains(" answers #")).map(line => "{line[13..]}")
}

test "the example of turns and repeats" with scenarios {
  with_tool(() => {
    result = run_command("run turns")
    expect result.exit_code == 0 and result.stdout.ends_with("No promise was broken.\n")
    expect answers(result) == [
      "Quay answers #1: Ada is off duty",
      "Quay answers #2: Bo takes Aurora",
      "Tern answers #2: Bo takes Aurora",
      "Head answers #3: Aurora was already given to Bo",
      "Head answers #4: Ada is on duty",
      "Tern answers #5: Ada takes Borealis",
    ]
    expect run_command("run turns") == result
  })
}

test "the example of a split during a change of voters" with scenarios {
  with_tool(() => {
    expect answers(run_command("run split")) == [
      "Quay answers #1: Ada takes Aurora",
      "Head answers #2: the voters are Head, Osprey, Petrel",
      "Osprey answers #4: Bo takes Calypso",
      "Quay answers #3: Cy takes Borealis",
    ]
  })
}

test "refusals are explained" with scenarios {
  input = """
    pilots Ada
    voters A
    ask A assign X
    ask A assign Y
    ask A finish Y
    ask A finish X
    ask A off Zed
    ask A voters -A
    settle
    """

  with_tool(() => {
    expect answers(run_command("run -", input: input)) == [
      "A answers #1: Ada takes X",
      "A answers #2: Y waits, number 1 in line",
      "A answers #3: no pilot is aboard Y",
      "A answers #4: Ada is back from X; Ada takes Y",
      "A answers #5: there's no pilot called Zed",
      "A answers #6: the voters can't all leave",
    ]
  })
}

test "some of the nodes can settle without the rest" with scenarios {
  input = """
    pilots Ada
    voters A B C D E
    crash A
    crash B
    ask C assign S
    settle C D
    settle C D E
    """

  with_tool(() => {
    result = run_command("run -", input: input)
    expect result.exit_code == 0 and answers(result) == ["C answers #1: Ada takes S"]
    expect result.stdout.lines().filter_map(line => line.cut_text(" they ").1) == [
      "lack a majority, and have only caught up with each other",
      "have caught up, and answered all that they can by themselves",
    ]
  })
}

test "each node is shown with its own copy" with scenarios {
  input = """
    pilots Ada Bo Cy
    voters A B C
    newcomers D
    crash C
    start D
    ask A assign X
    ask A off Cy
    ask A voters +D -B -C
    wait 2s
    show
    """

  with_tool(() => {
    expect run_command("run -", input: input).stdout.lines().last_items(9)[..5] == [
      "  node  state      entries  voters   pilots in turn",
      "  A     leading          1  A, D     Bo, Cy (off), Ada (aboard X)",
      "  B     listening        1  A, D     Bo, Cy (off), Ada (aboard X)",
      "  C     down             0  A, B, C  Ada, Bo, Cy",
      "  D     voting           1  A, D     Bo, Cy (off), Ada (aboard X)",
    ]
  })
}

test "nodes that are only standing for leader aren't shown as leading" with scenarios {
  input = "pilots Ada\nvoters A B C\nnetwork delay 1s\nwait 1.8s\nshow"
  with_tool(() => {
    expect run_command("run -", input: input).stdout.lines().last_items(7)[..5] == [
      "  A     standing        0  A, B, C  Ada",
      "  B     standing        0  A, B, C  Ada",
      "  C     standing        0  A, B, C  Ada",
      "",
      "0 requests confirmed, 0 changes of voters, 0 elections, 0 crashes.",
    ]
  })
}

test "a run that ends with a request unanswered says so" with scenarios {
  input = "pilots Ada\nvoters A\ncrash A\nask A assign X\nwait until change proposed\nshow"
  stdout = """
       0.000s > crash A
       0.000s > ask A assign X  (#1)
       0.000s     A is down, and doesn't hear #1
       0.000s > wait until change proposed
       5.000s     that didn't happen within 5s

       node  state  entries  voters  pilots in turn
       A     down         0  A       Ada

     0 requests confirmed, 0 changes of voters, 0 elections, 1 crash.
     0 messages sent, 0 lost, 0 repeated.
     Not answered yet: #1.
     No promise was broken.

     """

  with_tool(() => {
    expect run_command("run -", input: input) == CommandResult { stdout }
  })
}

test "a storm and its script give the same totals" with scenarios {
  with_tool(() => {
    (totals, verdict) =
      run_command("storm --seed 5 --runs 1 --moves 9").stdout.cut_text("No promise")
    expect verdict == " was broken in 1 storm.\n"
    played = run_command("run -", input: run_command("script 5 --moves 9").stdout)
    expect played.stdout.ends_with("{totals}No promise was broken.\n")
  })
}

test "two steady voters answer within 30s, while the third keeps dropping out" with scenarios {
  (setting, rhythm) = each(
    ("network delay 300ms", "wait 1200ms\ncrash C\nwait 600ms\nstart C\n"),
    ("network delay 300ms", "wait 1500ms\nsplit C\nwait 200ms\nheal\n"),
    ("seed 3", "wait 550ms\ncrash A\nstart A\n"),
  )

  input = "pilots Ada Bo\nvoters A B C\n{setting}\nask B assign Aurora\n{rhythm.repeat(60)}"
  with_tool(() => {
    result = run_command("run -", input: input)
    expect result.exit_code == 0 and answers(result) == ["B answers #1: Ada takes Aurora"]
    line = result.stdout.lines().first_where(it => it.contains(" answers #")) else panic("it did")
    expect line[..7].trim().to_float() is some(seconds) and seconds <= 30.0
  })
}

test "a message isn't lost just because its spare copy is" with scenarios {
  input = """
    pilots Ada Bo
    voters A B
    network repeats 100% delay 0ms
    wait 10s
    crash A
    crash B
    wait 5s
    """

  stdout = """
      0.000s > network loss 0% repeats 100% delay 0s..0s
      0.000s > wait 10s
      0.535s     A leads, in round 1
     10.000s > crash A
     10.000s > crash B
     10.000s > wait 5s

    0 requests confirmed, 0 changes of voters, 1 election, 2 crashes.
    403 messages sent, 0 lost, 403 repeated.
    No promise was broken.

    """

  with_tool(() => {
    expect run_command("run -", input: input) == CommandResult { stdout }
  })
}

test "a message is lost once, if neither of its copies arrives" with scenarios {
  input = """
    pilots Ada Bo
    voters A
    newcomers B
    network repeats 100% delay 0ms
    wait 5s
    start B
    wait 10s
    crash B
    wait 5s
    crash A
    wait 5s
    """

  stdout = """
      0.000s > network loss 0% repeats 100% delay 0s..0s
      0.000s > wait 5s
      0.535s     A leads, in round 1
      5.000s > start B
      5.000s > wait 10s
     15.000s > crash B
     15.000s > wait 5s
     20.000s > crash A
     20.000s > wait 5s

    0 requests confirmed, 0 changes of voters, 1 election, 2 crashes.
    600 messages sent, 169 lost, 600 repeated.
    No promise was broken.

    """

  with_tool(() => {
    expect run_command("run -", input: input) == CommandResult { stdout }
  })
}
