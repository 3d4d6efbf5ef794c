// Helpers for the tests in this folder, which play scripts through the real command.
//
// A test first expects the lines of a report that it's about. Many then compare the whole report
// with one in reports/, so that no time or count can change unnoticed.
import server/scenarios { CommandResult }
import ../main { pilots }

const reports = embed "reports/"

pub data Report { text: Text }

pub fn play(script: Str) -> Report { report_of(pilots("run -", script)) }

// The run has to have found no mistake, and broken no promise.
pub fn report_of(result: CommandResult) -> Report {
  expect result.exit_code == 0 and result.stderr == ""
  expect result.stdout.ends_with("No promise was broken.\n")
  Report { text: result.stdout }
}

pub fn recorded(name: Str) -> Text {
  (_, bytes) = reports.first_where(file => file.0 == "{name}.txt") else panic("it's in reports/")
  bytes.utf8() else panic("a report is text")
}

// The answers that nodes gave, in order, without their times.
pub fn Report.answers(self) -> List<Text> {
  @text.lines().filter(line => line.contains(" answers #")).map(line => "{line[13..]}")
}

pub fn Report.answers_to(self, ids: [Int]) -> List<Text> {
  @answers().filter(answer => ids.any(id => answer.contains(" answers #{id}: ")))
}

// For each `show`, what each node has in this column. That's empty if the column was left out.
pub fn Report.shown(self, column: Str) -> List<List<Text>> {
  @text.split_text("\n\n").filter(part => part.starts_with("  node ")).map(shown => {
    rows = shown.lines().map(cells)
    at = rows[0].find(column) else return []
    rows[1..].map(row => copy row[at])
  })
}

fn cells(row: Str) -> List<Text> {
  row.split_text("  ").filter(cell => not cell.is_empty()).map(cell => "{cell.trim()}")
}
