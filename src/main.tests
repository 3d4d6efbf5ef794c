// The tests in end_to_end/ run the real main through this. They have a file for each subject.
import server/scenarios { CommandResult, run_command }

// Runs the command on a simulated machine that has these files, with this standard input.
pub fn pilots(arguments: Str, input: Str = "", files: [(Str, [u8])] = []) -> CommandResult {
  var result = CommandResult {}
  scenarios.run(main, autostart: false, files: files, () => {
    result = run_command(arguments, input: input)
  })

  result
}
