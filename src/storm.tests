import ./parser

test "no storm breaks a promise" (seed: u32) {
  set_time_limit(120s)
  storm = blow(seed, 25)
  expect storm.violation is none and storm.simulation.unanswered() == []
}

test "a storm's script gives the same run again" {
  storm = blow(each(1..4), 25)
  read_back = parser.parse(storm.script.text())
  expect read_back == storm.script
  var replay = Simulation(read_back.harbor, read_back.seed)
  for command in read_back.commands {
    if command is :act(action) { replay.perform(action) }
  }

  expect replay.now == storm.simulation.now and replay.totals == storm.simulation.totals
  expect replay.audit.agreed == storm.simulation.audit.agreed
}

test "a long storm has every kind of trouble, and still gets work done" {
  totals = blow(1, 200).simulation.totals
  expect totals.crashes > 10 and totals.lost > 1000 and totals.repeated > 100
  expect totals.elections > 5 and totals.changes_confirmed > 3 and totals.requests_confirmed > 50
}

expect blow(1, 200).script.commands.any(command => command is :act(:settle_among(_)))

test "a long storm withdraws changes, both in time and too late" {
  answers = blow(2, 200).simulation.audit.model.answers.values()
  expect answers.any(answer => answer is :withdrawn(_)) and answers.has(:change_withdrawn)
  expect answers.any(answer => answer is :too_late(_))
}

test "long storms have ships wait, become urgent, get served and get cancelled" {
  answers = [1, 2, 3].flat_map(seed => blow(seed, 200).simulation.audit.model.answers.values())
  expect answers.any(answer => answer is :roster(:waits(2)))
  expect answers.any(answer => answer is :roster(:now_urgent(_)))
  expect answers.any(answer => answer is :roster(:released(_, some(_))))
  expect answers.any(answer => answer is :roster(:too_late_to_cancel(_)))
  expect answers.has(:roster(:cancelled)) and answers.has(:roster(:was_cancelled))
}

test "long storms rename ships, and are refused for each kind of reason" {
  answers = [1, 2, 3].flat_map(seed => blow(seed, 200).simulation.audit.model.answers.values())
  expect answers.any(answer => answer is :roster(:renamed(_)))
  expect answers.any(answer => answer is :roster(:was_renamed(_, _)))
  expect answers.any(answer => answer is :roster(:name_in_use(_)))
  expect answers.has(:roster(:not_waiting))
}
