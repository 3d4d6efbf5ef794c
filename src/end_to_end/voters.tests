// Changing the voters, and withdrawing a change.
import server/scenarios
import ./playing { play, recorded }

with scenarios

test "a handover to a node that's down is confirmed, but not answered" {
  report = play("""
    pilots Ada Bo
    voters A
    newcomers D
    start D
    wait 2s
    crash D
    ask A assign S1
    ask A voters +D -A
    wait 1s
    repeat 2 at A
    wait 1s
    show
    """)

  expect report.text.contains("#2 is confirmed by A: the voters are D")
  expect report.answers_to([2]) == [] and report.text.contains("Not answered yet: #2.")
  expect report.text == recorded("voters_handover")
}

test "the old voters can be switched off as soon as a handover is answered" {
  handover = """
    pilots Ada Bo
    voters A B C
    newcomers D
    start D
    wait 2s
    split D
    ask A assign S1
    ask A voters +D -A -B -C
    wait 1s
    """

  rest = "heal\nwait 200ms\ncrash A\ncrash B\ncrash C\nask D assign S1\nwait 2s"
  expect play(handover).answers() == ["A answers #1: Ada takes S1"]
  expect play("{handover}\n{rest}").answers() == [
    "A answers #1: Ada takes S1",
    "A answers #2: the voters are D",
    "D answers #3: S1 was already given to Ada",
  ]
}

test "a change that's waiting for a newcomer can be withdrawn" {
  report = play("""
    pilots Ada Bo
    voters A
    newcomers D
    wait 1s
    ask A voters +D -A
    wait 1s
    ask A withdraw 1
    wait 1s
    show
    """)

  expect report.answers()
    == ["A answers #2: #1 is withdrawn", "A answers #1: this change was withdrawn"]
  expect report.shown("voters") == [["A", "A"]]
  expect report.text == recorded("voters_withdrawn")
}

test "a change can be withdrawn before any node has heard it, and withdrawn again" {
  report = play("""
    pilots Ada
    voters A
    crash A
    ask A voters -A
    start A
    ask A withdraw 1
    wait 1s
    crash A
    start A
    repeat 1 at A
    wait 1s
    ask A withdraw 1
    wait 1s
    show
    """)

  expect report.answers() == [
    "A answers #2: #1 is withdrawn",
    "A answers #1: this change was withdrawn",
    "A answers #3: #1 is withdrawn",
  ]

  expect report.text == recorded("voters_withdrawn_unheard")
}

test "it's too late to withdraw a change that's confirmed, even as a refusal" {
  report = play("""
    pilots Ada
    voters A
    ask A voters -A
    wait 1s
    ask A withdraw 1
    wait 1s
    repeat 1 at A
    show
    """)

  expect report.answers() == [
    "A answers #1: the voters can't all leave",
    "A answers #2: it's too late to withdraw #1",
    "A answers #1: the voters can't all leave",
  ]

  expect report.text == recorded("voters_withdrawn_too_late")
}

test "a change is finished by the next leader, though its own crashes on a lossy network" {
  report = play("""
    pilots Ada Bo
    voters A B C
    newcomers D
    seed 4
    network loss 20% repeats 20% delay 10ms..60ms
    start D
    ask B assign Aurora
    wait 2s
    ask B voters +D -A
    wait until change proposed
    crash A
    ask C assign Borealis
    wait 3s
    repeat 1 at D
    show
    """)

  expect report.answers_to([2, 3])
    == ["C answers #3: Bo takes Borealis", "B answers #2: the voters are B, C, D"]
  expect report.answers_to([1])
    == ["B answers #1: Ada takes Aurora", "D answers #1: Ada takes Aurora"]
  expect report.text == recorded("voters_leader_crashes")
}

test "a newcomer that's cut off from the leader stays out until another voter is asked" {
  report = play("""
    pilots Ada Bo
    voters A B C
    newcomers D
    wait 1s
    start D
    cut A D
    ask A voters +D
    wait 10s
    show
    repeat 1 at B
    wait 10s
    show
    """)

  expect report.shown("voters") == [List.filled(4, "A, B, C"), List.filled(4, "A, B, C, D")]
  expect report.text == recorded("voters_newcomer_cut_off")
}

test "removing a voter just after another has crashed makes everything wait for that one" {
  report = play("""
    pilots Ada Bo
    voters A B C
    wait 1s
    crash C
    ask A voters -B
    wait 1s
    ask B assign Aurora
    wait 10s
    show
    start C
    wait 2s
    show
    """)

  expect report.text.contains("1.028s     #1 is confirmed by A, B: the voters are A, C")
  expect report.text.contains("12.000s > start C")
  expect report.text.contains("12.573s     #2 is confirmed by A, C: Ada takes Aurora")
  expect report.text == recorded("voters_just_crashed")
}
