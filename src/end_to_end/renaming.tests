// Correcting a waiting ship's name.
import server/scenarios
import ./playing { play, recorded }

with scenarios

test "a renamed ship keeps its place and its urgency" {
  report = play("""
    pilots Ada
    voters A
    ask A assign S1
    ask A assign Auroa
    ask A assign S3
    ask A assign Borelis urgent
    wait 1s
    show
    ask A rename auroa Aurora
    ask A rename Borelis Borealis
    ask A assign AURORA
    ask A assign Borealis urgent
    wait 1s
    show
    ask A finish S1
    ask A finish borealis
    wait 1s
    show
    """)

  expect report.answers_to([5, 6]) == [
    "A answers #5: Auroa is now Aurora, number 2 in line",
    "A answers #6: Borelis is now Borealis, number 1 in line",
  ]

  expect report.shown("waiting")
    == [["Borelis (urgent), Auroa, S3"], ["Borealis (urgent), Aurora, S3"], ["S3"]]
  expect report.text == recorded("renaming_keeps_place")
}

test "only a waiting ship is renamed, and a refusal uses up neither name" {
  report = play("""
    pilots Ada
    voters A
    ask A assign S1
    ask A assign S2
    ask A cancel S2
    ask A rename S1 T1
    ask A rename S2 T2
    ask A rename S3 T3
    ask A assign S3
    ask A assign T3
    ask A assign T1
    wait 1s
    repeat 6 at A
    ask A finish S1
    wait 1s
    show
    """)

  expect report.answers_to([4, 5, 6, 7, 8, 9]) == [
    "A answers #4: S1 isn't waiting",
    "A answers #5: S2 isn't waiting",
    "A answers #6: S3 isn't waiting",
    "A answers #7: S3 waits, number 1 in line",
    "A answers #8: T3 waits, number 2 in line",
    "A answers #9: T1 waits, number 3 in line",
    "A answers #6: S3 isn't waiting",
  ]

  expect report.text == recorded("renaming_not_waiting")
}

test "a ship can't take a name that's waiting, has had a pilot or is cancelled" {
  report = play("""
    pilots Ada
    voters A
    ask A assign Done
    ask A finish Done
    ask A assign Aboard
    ask A assign Auroa
    ask A assign Behind
    ask A cancel Gone
    ask A rename Auroa behind
    ask A rename Auroa aboard
    ask A rename Auroa done
    ask A rename Auroa gone
    ask A rename Nobody Behind
    ask A finish Aboard
    ask A finish Auroa
    settle
    """)

  expect report.answers()[6..] == [
    "A answers #7: Auroa can't be renamed: Behind is already waiting",
    "A answers #8: Auroa can't be renamed: Aboard has had a pilot",
    "A answers #9: Auroa can't be renamed: Done has had a pilot",
    "A answers #10: Auroa can't be renamed: Gone was cancelled",
    "A answers #11: Nobody isn't waiting",
    "A answers #12: Ada is back from Aboard; Ada takes Auroa",
    "A answers #13: Ada is back from Auroa; Ada takes Behind",
  ]
}

test "a retired name is answered with the one that replaced it, and a repeat as at first" {
  report = play("""
    pilots Ada
    voters A
    ask A assign S1
    ask A assign Arora
    ask A assign S3
    ask A rename Arora Auroa
    ask A rename Auroa Aurora
    ask A assign ARORA urgent
    ask A cancel Auroa
    ask A finish Arora
    ask A rename Auroa S9
    ask A rename Aurora Arora
    ask A rename Auroa Arora
    wait 1s
    repeat 2 at A
    repeat 4 at A
    show
    ask A cancel Aurora
    ask A assign Aurora
    ask A assign Auroa
    wait 1s
    show
    """)

  expect report.answers_to([6, 7, 8, 9, 10, 11, 14]) == [
    "A answers #6: Arora was renamed Auroa",
    "A answers #7: Auroa was renamed Aurora",
    "A answers #8: Arora was renamed Auroa",
    "A answers #9: Auroa was renamed Aurora",
    "A answers #10: Arora was renamed Auroa",
    "A answers #11: Auroa was renamed Aurora",
    "A answers #14: Auroa was renamed Aurora",
  ]

  expect report.answers_to([2]) == List.filled(2, "A answers #2: Arora waits, number 1 in line")
  expect report.text == recorded("renaming_retired")
}

test "a retired name comes before any other refusal, and isn't a pilot's" {
  report = play("""
    pilots Ada
    voters A
    ask A off Ada
    ask A assign Ada
    ask A rename Ada Aida
    ask A rename Nobody Ada
    ask A rename Ada Aida
    ask A on Ada
    settle
    """)

  expect report.answers()[2..] == [
    "A answers #3: Ada is now Aida, number 1 in line",
    "A answers #4: Ada was renamed Aida",
    "A answers #5: Ada was renamed Aida",
    "A answers #6: Ada is on duty; Ada takes Aida",
  ]
}

test "a request that was held up in a split finds its ship renamed" {
  report = play("""
    pilots Ada
    voters A B C
    ask A assign S1
    wait 1s
    ask A assign Auroa
    wait 1s
    ask A assign S3
    wait 1s
    split C
    ask C assign Auroa urgent
    ask B rename Auroa Aurora
    wait 2s
    show
    crash A
    crash B
    settle
    repeat 5 at C
    show
    """)

  expect report.answers_to([4]) == ["C answers #4: Auroa was renamed Aurora"]
  expect report.shown("waiting")
    == [["Aurora, S3", "Aurora, S3", "Auroa, S3"], ["Aurora, S3", "Aurora, S3", "Aurora, S3"]]
  expect report.text == recorded("renaming_in_a_split")
}

test "a renaming survives crashes and a change of voters" {
  report = play("""
    pilots Ada
    voters A
    newcomers B
    start B
    ask A off Ada
    ask A assign Auroa urgent
    ask A assign S2
    ask A rename Auroa Aurora
    wait 1s
    ask A voters +B -A
    wait 2s
    crash A
    crash B
    start B
    ask B on Ada
    ask B assign Auroa
    wait 3s
    show
    """)

  expect report.answers_to([6, 7])
    == ["B answers #6: Ada is on duty; Ada takes Aurora", "B answers #7: Auroa was renamed Aurora"]
  expect report.text == recorded("renaming_survives")
}
