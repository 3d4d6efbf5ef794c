// What gets answered while nodes are down or cut off.
import server/scenarios
import ./playing { play }

with scenarios

test "some of the nodes can settle without the rest" {
  report = play("""
    pilots Ada
    voters A B C D E
    crash A
    crash B
    ask C assign S
    settle C D
    settle C D E
    """)

  expect report.answers() == ["C answers #1: Ada takes S"]
  expect report.text.lines().filter_map(line => line.cut_text(" they ").1) == [
    "lack a majority, and have only caught up with each other",
    "have caught up, and answered all that they can by themselves",
  ]
}

test "two steady voters answer within 30s, while the third keeps dropping out" {
  (setting, rhythm) = each(
    ("network delay 300ms", "wait 1200ms\ncrash C\nwait 600ms\nstart C\n"),
    ("network delay 300ms", "wait 1500ms\nsplit C\nwait 200ms\nheal\n"),
    ("seed 3", "wait 550ms\ncrash A\nstart A\n"),
  )

  report = play("pilots Ada Bo\nvoters A B C\n{setting}\nask B assign Aurora\n{rhythm.repeat(60)}")
  expect report.answers() == ["B answers #1: Ada takes Aurora"]
  line = report.text.lines().first_where(it => it.contains(" answers #")) else panic("it did")
  expect line[..7].trim().to_float() is some(seconds) and seconds <= 30.0
}
