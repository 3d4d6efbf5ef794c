// Which spellings in a script are one name.
import server/scenarios
import ./playing { play, recorded }

with scenarios

test "a # in a name is part of it" {
  report = play("""
    #night watch
    pilots Ada Bo #Cy is ashore
    voters Cutter#3
    ask Cutter#3 assign Barge#1 # inbound
    ask Cutter#3 assign Barge#2
    wait 1s
    show
    """)

  expect report.answers()
    == ["Cutter#3 answers #1: Ada takes Barge#1", "Cutter#3 answers #2: Bo takes Barge#2"]
  expect report.text == recorded("names_hash")
}

test "a ship gets one pilot, however its accents and spaces were typed" {
  (first, again) = each(("\u{c5}sa", "A\u{30a}sa"), ("Aurora", "Aurora\u{a0}"))
  report = play("pilots Ada Bo\nvoters A\nask A assign {first}\nask A assign {again}\nsettle")
  expect report.answers()
    == ["A answers #1: Ada takes {first}", "A answers #2: {first} was already given to Ada"]
}

test "a ship is the same in capitals, and is spelled as it first was, but a pilot isn't" {
  report = play("""
    pilots Ada Bo
    voters A
    wait 1s
    ask A assign Åland
    ask A assign ÅLAND
    wait 1s
    show
    ask A finish åland
    ask A off ada
    wait 1s
    show
    """)

  expect report.answers() == [
    "A answers #1: Ada takes Åland",
    "A answers #2: Åland was already given to Ada",
    "A answers #3: Ada is back from Åland",
    "A answers #4: there's no pilot called ada",
  ]

  expect report.text == recorded("names_capitals")
}

test "a ship is the same with any kind of apostrophe" {
  report = play("""
    pilots Ada Bo
    voters A
    ask A assign O'Neil
    ask A assign O\u{2019}Neil
    ask A assign ONeil
    ask A assign L\u{2019}Etoile
    ask A assign l'etoile urgent
    ask A finish O\u{2018}NEIL
    ask A cancel L\u{2bc}Etoile
    wait 1s
    show
    """)

  expect report.answers_to([2, 3, 5, 6, 7]) == [
    "A answers #2: O'Neil was already given to Ada",
    "A answers #3: Bo takes ONeil",
    "A answers #5: L\u{2019}Etoile is now urgent, number 1 in line",
    "A answers #6: Ada is back from O'Neil; Ada takes L\u{2019}Etoile",
    "A answers #7: it's too late to cancel L\u{2019}Etoile, which was given to Ada",
  ]

  expect report.text == recorded("names_apostrophes")
}

test "a ship is the same with invisible characters in its name" {
  report = play("""
    pilots Ada Bo
    voters A
    ask A assign Aurora
    ask A assign Au\u{ad}rora
    ask A assign Aurora\u{200b}
    ask A assign Tern-2
    ask A assign Borelis
    ask A assign Tern2
    ask A assign Vega
    ask A rename \u{2060}Borelis Borealis
    ask A assign Bore\u{200d}lis
    ask A cancel Ve\u{feff}ga
    wait 1s
    show
    """)

  expect report.answers_to([2, 3, 6, 8, 9, 10]) == [
    "A answers #2: Aurora was already given to Ada",
    "A answers #3: Aurora was already given to Ada",
    "A answers #6: Tern2 waits, number 2 in line",
    "A answers #8: Borelis is now Borealis, number 1 in line",
    "A answers #9: Borelis was renamed Borealis",
    "A answers #10: Vega is cancelled",
  ]

  expect report.text == recorded("names_invisible")
}
