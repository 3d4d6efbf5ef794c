// The commands `storm` and `script`.
import server/scenarios { CommandResult }
import ../main { pilots }
import ./playing { play, recorded }

with scenarios

test "a storm and its script give the same totals" {
  (totals, verdict) = pilots("storm --seed 5 --runs 1 --moves 9").stdout.cut_text("No promise")
  expect verdict == " was broken in 1 storm.\n"
  report = play(pilots("script 5 --moves 9").stdout)
  expect report.text.ends_with("{totals}No promise was broken.\n")
}

test "a seed always gives the same script" {
  expect pilots("script 7 --moves 12") == CommandResult { stdout: recorded("storms_script") }
}

test "the totals of several storms are added up" {
  stdout = """
    34 requests confirmed, 4 changes of voters, 11 elections, 11 crashes.
    6,410 messages sent, 2,554 lost, 937 repeated.
    No promise was broken in 3 storms.

    """

  expect pilots("storm --seed 7 --runs 3 --moves 30") == CommandResult { stdout }
}
