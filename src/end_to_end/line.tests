// Ships wait in line while no pilot is available.
import server/scenarios
import ./playing { play, recorded }

with scenarios

test "ships wait in line, are shown there, and are served in order" {
  report = play("""
    pilots Ada Bo
    voters A
    ask A assign S1
    ask A assign S2
    ask A assign S3
    ask A assign S4
    ask A assign s3
    ask A finish S4
    wait 1s
    show
    ask A finish S2
    wait 1s
    repeat 4 at A
    repeat 7 at A
    ask A assign S4
    wait 1s
    ask A assign S3
    wait 1s
    ask A finish S1
    wait 1s
    show
    """)

  expect report.answers_to([3, 4, 5, 6, 7, 8, 9, 10]) == [
    "A answers #3: S3 waits, number 1 in line",
    "A answers #4: S4 waits, number 2 in line",
    "A answers #5: S3 is already waiting, number 1 in line",
    "A answers #6: no pilot is aboard S4",
    "A answers #7: Bo is back from S2; Bo takes S3",
    "A answers #4: S4 waits, number 2 in line",
    "A answers #7: Bo is back from S2; Bo takes S3",
    "A answers #8: S4 is already waiting, number 1 in line",
    "A answers #9: S3 was already given to Bo",
    "A answers #10: Ada is back from S1; Ada takes S4",
  ]

  expect report.shown("waiting") == [["S3, S4"], []]
  expect report.text == recorded("line_in_order")
}

test "only a pilot who is on duty and free takes a waiting ship" {
  report = play("""
    pilots Ada Bo Cy
    voters A
    ask A off Ada
    ask A assign S1
    ask A assign S2
    ask A assign S3
    ask A assign S4
    ask A off Bo
    ask A finish S1
    ask A off Cy
    ask A on Cy
    wait 1s
    show
    ask A on Ada
    wait 1s
    show
    """)

  expect report.answers_to([7, 9, 10]) == [
    "A answers #7: Bo is back from S1",
    "A answers #9: Cy is on duty",
    "A answers #10: Ada is on duty; Ada takes S3",
  ]

  expect report.shown("waiting") == [["S3, S4"], ["S4"]]
  expect report.text == recorded("line_on_duty")
}

test "urgent ships go ahead of all but other urgent ships" {
  report = play("""
    pilots Ada
    voters A
    ask A assign S1 urgent
    ask A assign S2
    ask A assign S3
    ask A assign S4 urgent
    ask A assign S3 urgent
    ask A assign S4 urgent
    ask A assign S3
    ask A assign S5 urgent
    ask A assign S1 urgent
    ask A assign urgent
    wait 1s
    show
    ask A finish S1
    wait 1s
    show
    """)

  expect report.answers_to([4, 5, 6, 7]) == [
    "A answers #4: S4 waits, number 1 in line",
    "A answers #5: S3 is now urgent, number 2 in line",
    "A answers #6: S4 is already waiting, number 1 in line",
    "A answers #7: S3 is already waiting, number 2 in line",
  ]

  expect report.shown("waiting") == [
    ["S4 (urgent), S3 (urgent), S5 (urgent), S2, urgent"],
    ["S3 (urgent), S5 (urgent), S2, urgent"],
  ]

  expect report.text == recorded("line_urgent")
}

test "the line and the cancellations survive crashes and a change of voters" {
  report = play("""
    pilots Ada
    voters A
    newcomers D
    ask A assign S1
    ask A assign S2
    ask A assign S3 urgent
    ask A cancel S4
    wait 1s
    crash A
    show
    start A
    start D
    ask A voters +D -A
    wait 2s
    crash A
    ask D finish S1
    wait 2s
    ask D assign S4
    repeat 2 at D
    wait 1s
    show
    """)

  expect report.answers_to([6, 7])
    == ["D answers #6: Ada is back from S1; Ada takes S3", "D answers #7: S4 was cancelled"]
  expect report.shown("waiting") == [["S3 (urgent), S2", "-"], ["S3 (urgent), S2", "S2"]]
  expect report.text == recorded("line_survives")
}
