// A mistake in the input exits with 2, and plays none of the script.
import server/scenarios { CommandResult }
import ../main { pilots }

with scenarios

// Some lines of a script, which follow two lines of setup, and what's wrong with them.
const mistakes: List<(Text, Text)> = [
  ("crash B", "line 3: there's no node called B"),

  // A stray word follows a ship.
  ("ask A assign S1 soon\n", "line 3: can't understand: assign S1 soon"),
  ("ask A cancel S1 urgent\n", "line 3: can't understand: cancel S1 urgent"),
  ("ask A rename Auroa Aurora urgent\n", "line 3: can't understand: rename Auroa Aurora urgent"),

  // What's withdrawn isn't an earlier change of voters.
  ("ask A assign S1\nask A withdraw 1\n", "line 4: request 1 isn't a change of voters"),
  ("ask A voters -A\nask A withdraw 2\n", "line 4: there's no request 2 yet"),

  // A ship is renamed to another spelling of its own name.
  ("ask A rename Aurora AURORA\n", "line 3: Aurora is listed twice"),
  ("ask A rename O'Neil O\u{2019}Neil\n", "line 3: O'Neil is listed twice"),
  ("ask A rename urgent URGENT\n", "line 3: urgent is listed twice"),

  // A name would make the report misleading.
  ("ask A assign -\nwait 1s\n", "line 3: - can't be a ship's name"),
  ("ask A cancel \u{200b}\u{ad}\nwait 1s\n", "line 3: \u{200b}\u{ad} can't be a ship's name"),
  (
    "ask A assign S1\nask A assign S2\nask A assign Auroa\nask A rename Auroa Urgent\nwait 1s\n",
    "line 6: a ship can't be renamed urgent",
  ),
]

fn complaint(problem: Str) -> CommandResult {
  CommandResult { exit_code: 2, stderr: "pilots: {problem}\n" }
}

test "a mistake in a script is reported with its line" {
  (lines, problem) = each(mistakes)
  expect pilots("run -", "pilots Ada Bo\nvoters A\n{lines}") == complaint(problem)
}

test "a script that's missing is reported" {
  expect pilots("run x") == complaint("\"x\": no such file or folder")
}

test "an unknown command, or a storm with no runs, is refused" {
  expect pilots("sail").exit_code == 2
  expect pilots("storm --runs 0").exit_code == 2
}
