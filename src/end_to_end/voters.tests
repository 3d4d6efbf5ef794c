// Changing the voters, and withdrawing a change.
import server/scenarios
import ./playing { play, recorded }

with scenarios

test "a handover to a node that's down is confirmed, but not answered" {
  report = play("""
    pilots Ada Bo
    voters A
    newcomers D
    start D
    wait 2s
    crash D
    ask A assign S1
    ask A voters +D -A
    wait 1s
    repeat 2 at A
    wait 1s
    show
    """)

  expect report.text.contains("#2 is confirmed by A: the voters are D")
  expect report.answers_to([2]) == [] and report.text.contains("Not answered yet: #2.")
  expect report.text == recorded("voters_handover")
}

test "the old voters can be switched off as soon as a handover is answered" {
  handover = """
    pilots Ada Bo
    voters A B C
    newcomers D
    start D
    wait 2s
    split D
    ask A assign S1
    ask A voters +D -A -B -C
    wait 1s
    """

  rest = "heal\nwait 200ms\ncrash A\ncrash B\ncrash C\nask D assign S1\nwait 2s"
  expect play(handover).answers() == ["A answers #1: Ada takes S1"]
  expect play("{handover}\n{rest}").answers() == [
    "A answers #1: Ada takes S1",
    "A answers #2: the voters are D",
    "D answers #3: S1 was already given to Ada",
  ]
}

test "a change that's waiting for a newcomer can be withdrawn" {
  report = play("""
    pilots Ada Bo
    voters A
    newcomers D
    wait 1s
    ask A voters +D -A
    wait 1s
    ask A withdraw 1
    wait 1s
    show
    """)

  expect report.answers()
    == ["A answers #2: #1 is withdrawn", "A answers #1: this change was withdrawn"]
  expect report.shown("voters") == [["A", "A"]]
  expect report.text == recorded("voters_withdrawn")
}

test "a change can be withdrawn before any node has heard it, and withdrawn again" {
  report = play("""
    pilots Ada
    voters A
    crash A
    ask A voters -A
    start A
    ask A withdraw 1
    wait 1s
    crash A
    start A
    repeat 1 at A
    wait 1s
    ask A withdraw 1
    wait 1s
    show
    """)

  expect report.answers() == [
    "A answers #2: #1 is withdrawn",
    "A answers #1: this change was withdrawn",
    "A answers #3: #1 is withdrawn",
  ]

  expect report.text == recorded("voters_withdrawn_unheard")
}

test "it's too late to withdraw a change that's confirmed, even as a refusal" {
  report = play("""
    pilots Ada
    voters A
    ask A voters -A
    wait 1s
    ask A withdraw 1
    wait 1s
    repeat 1 at A
    show
    """)

  expect report.answers() == [
    "A answers #1: the voters can't all leave",
    "A answers #2: it's too late to withdraw #1",
    "A answers #1: the voters can't all leave",
  ]

  expect report.text == recorded("voters_withdrawn_too_late")
}
