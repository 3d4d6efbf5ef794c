// Calling off a ship.
import server/scenarios
import ./playing { play, recorded }

with scenarios

test "a ship can be cancelled until it has had a pilot" {
  report = play("""
    pilots Ada
    voters A
    ask A assign S1
    ask A assign Åland
    ask A assign S3
    ask A cancel ÅLAND
    ask A cancel Åland
    ask A assign åland urgent
    ask A assign S3
    ask A cancel S1
    ask A finish S1
    ask A cancel S1
    ask A cancel S3
    ask A finish S3
    ask A cancel S9
    ask A assign S9
    ask A finish S9
    wait 1s
    show
    """)

  expect report.answers_to([4, 5, 6, 7, 8, 10, 13, 14]) == [
    "A answers #4: Åland is cancelled",
    "A answers #5: Åland is cancelled",
    "A answers #6: Åland was cancelled",
    "A answers #7: S3 is already waiting, number 1 in line",
    "A answers #8: it's too late to cancel S1, which was given to Ada",
    "A answers #10: it's too late to cancel S1, which was given to Ada",
    "A answers #13: S9 is cancelled",
    "A answers #14: S9 was cancelled",
  ]

  expect report.text == recorded("cancelling_until_served")
}

test "a request that was held up in a split gets no pilot for a cancelled ship" {
  report = play("""
    pilots Ada
    voters Head Quay Tern
    ask Head assign S1
    wait 2s
    split Tern
    ask Tern assign Gone urgent
    ask Head assign S2
    wait 1s
    ask Quay cancel Gone
    wait 1s
    show
    settle
    ask Tern finish S1
    wait 1s
    show
    """)

  expect report.answers_to([2, 4, 5]) == [
    "Quay answers #4: Gone is cancelled",
    "Tern answers #2: Gone was cancelled",
    "Tern answers #5: Ada is back from S1; Ada takes S2",
  ]

  expect report.text == recorded("cancelling_in_a_split")
}

test "a cancellation that a renaming overtakes has to be asked again" {
  report = play("""
    pilots Ada
    voters A B C
    ask A assign S1
    ask A assign Auroa
    ask A assign Vega
    wait 1s
    split B
    ask B cancel Auroa
    ask A rename Auroa Vega
    ask A rename Auroa S1
    ask A rename Auroa Aurora
    wait 1s
    settle
    ask B cancel Aurora
    wait 1s
    show
    """)

  expect report.answers_to([4, 7, 8]) == [
    "A answers #7: Auroa is now Aurora, number 1 in line",
    "B answers #4: Auroa was renamed Aurora",
    "B answers #8: Aurora is cancelled",
  ]

  expect report.text == recorded("cancelling_overtaken")
}
