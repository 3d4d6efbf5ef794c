// The command. It exits with 1 if a promise was broken, and with 2 for a mistake in its input.
import cli
import io
import system
import ./report
import ./script

// Simulates stations and cutters that keep one roster of harbor pilots.
type Command =
  | run(script: cli.FileOrDash)  // play a script of requests and faults, or - for standard input

Command is cli.Cli

fn complain(message: Str) -> u8 { io.report(2, "pilots: {system.unquoted_line(message)}") }

fn run(file: cli.FileOrDash) -> u8 {
  bytes = io.reader_or_stdin(file.path()).read_all() catch e { return complain("{e}") }
  text = bytes.utf8() else return complain("the script isn't UTF-8")
  parsed = script.parse(text) catch e { return complain("line {e.line_number}: {e.reason}") }
  if report.play(parsed, line => Console.print(line)) { 0 } else { 1 }
}

fn main() -> u8 {
  command = cli.read<Command>("pilots") catch e { return cli.report(e) }
  match command {
    :run(file) => run(file)
  }
}
