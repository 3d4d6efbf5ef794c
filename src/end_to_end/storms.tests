// The commands `storm` and `script`.
import server/scenarios
import ../main { pilots }
import ./playing { play }

with scenarios

test "a storm and its script give the same totals" {
  (totals, verdict) = pilots("storm --seed 5 --runs 1 --moves 9").stdout.cut_text("No promise")
  expect verdict == " was broken in 1 storm.\n"
  report = play(pilots("script 5 --moves 9").stdout)
  expect report.text.ends_with("{totals}No promise was broken.\n")
}
