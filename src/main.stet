// The command. It exits with 1 if a promise was broken, and with 2 for a mistake in its input.
import cli
import io
import system
import ./parser
import ./report
import ./simulation { Totals }
import ./storm

// Simulates stations and cutters that keep one roster of harbor pilots.
type Command =
  | run(script: cli.FileOrDash)  // play a script of requests and faults, or - for standard input
  | storm(Storms)                // check the promises in many random runs
  | script(seed: Int, Length)    // print the script of one of those runs

data Storms {
  seed: Size = 1,               // the first run's seed
  runs: Count = 100,            // how many runs to make, each with the next seed
  moves: Size = default_moves,  // how many requests and faults to make in each
}

data Length {
  moves: Size = default_moves,  // as for storm
}

type Count = Int where it >= 1

const default_moves = 200

Command is cli.Cli
Storms is cli.Cli
Length is cli.Cli

fn complain(message: Str) -> u8 { io.report(2, "pilots: {system.unquoted_line(message)}") }

fn run(file: cli.FileOrDash) -> u8 {
  claim (result == 0) == (report.play returned true)
  claim if report.play returned false { result == 1 }

  bytes = io.reader_or_stdin(file.path()).read_all() catch e { return complain("{e}") }
  text = bytes.utf8() else return complain("the script isn't UTF-8")
  parsed = parser.parse(text) catch e { return complain("line {e.line_number}: {e.reason}") }
  if report.play(parsed, line => Console.print(line)) { 0 } else { 1 }
}

fn run_storms(storms: Storms) -> u8 {
  // It exits with 0 only if it ran every storm, and none broke a promise.
  claim result <= 1
  claim (result == 0) == every storm.blow(_, _) returned outcome { outcome.violation is none }
  claim if result == 0 { storm.blow.calls.size == storms.runs }

  var totals = Totals {}
  for earlier in 0..storms.runs {
    seed = storms.seed + earlier
    outcome = storm.blow(seed, storms.moves)
    if outcome.violation is some(violation) {
      Console.print(report.broken(outcome.script, outcome.simulation.now, violation))
      Console.print("To see it: pilots script {seed} --moves {storms.moves} | pilots run -")
      return 1
    }

    totals.add(outcome.simulation.totals)
  }

  Console.print(report.summary(totals))
  Console.print("No promise was broken in {storms.runs.with_noun("storm", "storms")}.")
  0
}

fn main() -> u8 {
  // The verdict of a run is what the command exits with.
  claim every run(_) returned code { result == code }
  claim every run_storms(_) returned code { result == code }

  command = cli.read<Command>("pilots") catch e { return cli.report(e) }
  match command {
    :run(file) => run(file)
    :storm(storms) => run_storms(storms)
    :script(seed, length) => {
      Console.print(storm.blow(seed, length.moves).script.text().trim_end())
      0
    }
  }
}
