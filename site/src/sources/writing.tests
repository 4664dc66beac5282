// Helpers for the tests that write logs of their own.
import ./logs

// Why the logs are refused, or else "accepted".
pub fn refusal(current: Str, tasks: Str = "") -> Text {
  _ = logs.read_runs(tasks, logs.read_current(current)) catch problem { return problem.message }
  "accepted"
}

pub table Separator | text: Str | decimal_mark: Str {
  comma             | ","       | "."
  semicolon         | ";"       | ","
  tab               | "\t"      | "."
  space             | " "       | "."
}

pub fn Separator.row(self, cells: [Text]) -> Text {
  "{cells.map(cell => cell.replace(".", @decimal_mark)).join(@text)}\n"
}

pub fn Separator.rows(self, rows: [List<Text>]) -> Text { rows.map(row => @row(row)).join("") }

pub type Minute = Int where 0 <= it < 24 * 60

pub fn time_of_day(minutes: Int) -> Text {
  "{(minutes.floor_mod(24 * 60) / 60).zero_pad(2)}:{minutes.floor_mod(60).zero_pad(2)}"
}
