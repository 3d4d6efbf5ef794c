// The report's wording, its table of nodes and its counts.
import server/scenarios
import ./playing { play, recorded }

with scenarios

test "refusals are explained" {
  report = play("""
    pilots Ada
    voters A
    ask A assign X
    ask A assign Y
    ask A finish Y
    ask A finish X
    ask A off Zed
    ask A voters -A
    settle
    """)

  expect report.answers() == [
    "A answers #1: Ada takes X",
    "A answers #2: Y waits, number 1 in line",
    "A answers #3: no pilot is aboard Y",
    "A answers #4: Ada is back from X; Ada takes Y",
    "A answers #5: there's no pilot called Zed",
    "A answers #6: the voters can't all leave",
  ]
}

test "each node is shown with its own copy" {
  report = play("""
    pilots Ada Bo Cy
    voters A B C
    newcomers D
    crash C
    start D
    ask A assign X
    ask A off Cy
    ask A voters +D -B -C
    wait 2s
    show
    """)

  expect report.text.lines().last_items(9)[..5] == [
    "  node  state      entries  voters   pilots in turn",
    "  A     leading          1  A, D     Bo, Cy (off), Ada (aboard X)",
    "  B     listening        1  A, D     Bo, Cy (off), Ada (aboard X)",
    "  C     down             0  A, B, C  Ada, Bo, Cy",
    "  D     voting           1  A, D     Bo, Cy (off), Ada (aboard X)",
  ]
}

test "nodes that are only standing for leader aren't shown as leading" {
  report = play("""
    pilots Ada
    voters A B C
    network delay 1s
    wait 1.8s
    show
    """)

  expect report.text.lines().last_items(7)[..5] == [
    "  A     standing        0  A, B, C  Ada",
    "  B     standing        0  A, B, C  Ada",
    "  C     standing        0  A, B, C  Ada",
    "",
    "0 requests confirmed, 0 changes of voters, 0 elections, 0 crashes.",
  ]
}

test "a run that ends with a request unanswered says so" {
  report = play("""
    pilots Ada
    voters A
    crash A
    ask A assign X
    wait until change proposed
    show
    """)

  expect report.text.contains("A is down, and doesn't hear #1")
  expect report.text.contains("that didn't happen within 5s")
  expect report.text.contains("Not answered yet: #1.")
  expect report.text == recorded("report_unanswered")
}

test "a message isn't lost just because its spare copy is" {
  report = play("""
    pilots Ada Bo
    voters A B
    network repeats 100% delay 0ms
    wait 10s
    crash A
    crash B
    wait 5s
    """)

  expect report.text.contains("403 messages sent, 0 lost, 403 repeated.")
  expect report.text == recorded("report_spare_copies")
}

test "a message is lost once, if neither of its copies arrives" {
  report = play("""
    pilots Ada Bo
    voters A
    newcomers B
    network repeats 100% delay 0ms
    wait 5s
    start B
    wait 10s
    crash B
    wait 5s
    crash A
    wait 5s
    """)

  expect report.text.contains("600 messages sent, 169 lost, 600 repeated.")
  expect report.text == recorded("report_lost_once")
}

test "a node's message to itself isn't counted as sent, but is as lost if it crashes first" {
  report = play("pilots Ada\nvoters A\nwait 1s\nask A assign S\ncrash A\nwait 1s")
  expect report.text.contains("\n0 messages sent, 1 lost, 0 repeated.")
}
