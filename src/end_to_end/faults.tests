// What gets answered while nodes are down or cut off.
import server/scenarios
import ./playing { play, recorded }

with scenarios

test "some of the nodes can settle without the rest" {
  report = play("""
    pilots Ada
    voters A B C D E
    crash A
    crash B
    ask C assign S
    settle C D
    settle C D E
    """)

  expect report.answers() == ["C answers #1: Ada takes S"]
  expect report.text.lines().filter_map(line => line.cut_text(" they ").1) == [
    "lack a majority, and have only caught up with each other",
    "have caught up, and answered all that they can by themselves",
  ]
}

test "two steady voters answer within 30s, while the third keeps dropping out" {
  (setting, rhythm) = each(
    ("network delay 300ms", "wait 1200ms\ncrash C\nwait 600ms\nstart C\n"),
    ("network delay 300ms", "wait 1500ms\nsplit C\nwait 200ms\nheal\n"),
    ("seed 3", "wait 550ms\ncrash A\nstart A\n"),
  )

  report = play("pilots Ada Bo\nvoters A B C\n{setting}\nask B assign Aurora\n{rhythm.repeat(60)}")
  expect report.answers() == ["B answers #1: Ada takes Aurora"]
  line = report.text.lines().first_where(it => it.contains(" answers #")) else panic("it did")
  expect line[..7].trim().to_float() is some(seconds) and seconds <= 30.0
}

test "a voter that keeps restarting on slow links only delays the answer" {
  rhythm = "wait 1200ms\ncrash C\nwait 600ms\nstart C\n".repeat(4)
  report =
    play("pilots Ada Bo\nvoters A B C\nnetwork delay 300ms\nask B assign Aurora\n{rhythm}show")
  expect report.text.contains("5.076s     B answers #1: Ada takes Aurora")
  expect report.text == recorded("faults_restarting_voter")
}

test "a minority's requests outlive the node that was asked, which answers them later" {
  report = play("""
    pilots Ada Bo
    voters A B C D E
    wait 1s
    split D E
    wait 2s
    ask D assign S1
    ask D assign S2
    ask D assign S3 urgent
    wait 5s
    settle D E
    crash D
    settle A B E
    wait 1s
    show
    settle
    show
    """)

  // D is down when E passes them on.
  expect report.text.contains("#1 is confirmed by A, B, E: Ada takes S1")
  expect report.shown("state")[0] == ["leading", "voting", "voting", "down", "voting"]
  expect report.answers() == [
    "D answers #1: Ada takes S1",
    "D answers #2: Bo takes S2",
    "D answers #3: S3 waits, number 1 in line",
  ]

  expect report.text == recorded("faults_minority")
}
