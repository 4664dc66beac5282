// Reads a pasted current log and task log.
import ../rules/activity { Run }
import ../rules/span { Span, day, millisecond, second }
import ../rules/timing { Timing, on_nearest_day }
import ../rules/trace { Current, Trace, highest_current, longest_trace }
import ./quantities
import ./sheet { Problem, Row }

const time_names: List<Text> = ["time", "timestamp"]
const start_names: List<Text> = ["start", "begin"]
const length_names: List<Text> = ["duration", "dur", "elapsed", "length"]
const radio_names: List<Text> = ["radio", "network", "modem"]

// `origin` is the log's own time for the first reading, and `unit` is microseconds in its unit.
pub data CurrentLog { trace: Trace, origin: Int, unit: F64, is_clock: Bool }

// The task log is timed as the current is.
pub fn CurrentLog.timing(self) -> Timing {
  if @is_clock { :of_day } else { :plain }
}

// A reading as it's written, before the log's origin and sign are known.
data Sample { line: Int, time: Int, microamperes: F64 }

fn Sample.current(self) -> Int { nearest(@microamperes) }

fn nearest(number: F64) -> Int { number.round().to_int() else panic("a quantity fits an Int") }

// Reads rows of a time and a current. The last row only marks the end of the one before it.
pub fn read_current(pasted: Str) -> CurrentLog {
  (header, rows) = split_header(pasted, 0, names_time_and_current)
  if rows.size < 2 { fail Problem { message: "It needs at least two readings." } }
  (time_column, current_column) = time_and_current_columns(header)
  unit = sheet.time_unit(header.heading(time_column)) else F64(second)
  current_unit = sheet.current_unit(header.heading(current_column)) else 1e3
  is_clock = rows[0].cell(time_column, "time").has(':')

  var samples = List<Sample>()
  for row in rows {
    time = read_time(row, time_column, unit, is_clock, samples.last()?.time else (day / 2))
    microamperes = sheet.quantity(row.number_cell(current_column, "current"), current_unit)
      else fail row.refusal(current_column, "a current")
    samples.push(Sample { line: row.line, time, microamperes })
  }

  trace = trace_of(samples)
  if is_clock and trace.end > day {
    fail Problem { message: "Times of day can cover 24 hours at most. Use seconds for more." }
  }

  CurrentLog { trace, origin: samples[0].time, unit, is_clock }
}

// A column that no heading names is taken by its position, unless it's named as something else.
// The current is only taken so from two columns, since a third may be the voltage.
fn time_and_current_columns(header: Row) -> (Int, Int) {
  time = time_column_in(header) else 0
  named = current_column_in(header, time)
  current = named else 1
  is_wrong_time = header.width() > 1
    and header.column_named(time_names) is none
    and quantities.names_any(header.heading(time))
  is_wrong_current = quantities.names_other(header.heading(current))
    or (named is none and (header.width() > 2 or time_column_in(header.only(current)) is not none))
  if current == time or is_wrong_time or is_wrong_current {
    fail header.problem("name the columns, as in time_s,current_mA.")
  }

  (time, current)
}

// A unit alone may name the time, but "min" is likelier to be a minimum.
fn time_column_in(header: Row) -> Int? {
  header.column_named(time_names) else header.cells.find_where(
    heading => sheet.time_unit(heading) is some(unit) and unit <= F64(second)
  )
}

// The time's heading may be "current time".
fn current_column_in(header: Row, time: Int) -> Int? {
  others = Row {
    ..header,
    cells: List.filled_by(header.cells.size, i => if i == time { "" } else { header.cells[i] }),
  }

  others.column_named(["current"]) else others.cells.find_where(quantities.names_amperes)
}

// A unit after a number, as in "every 100 ms", doesn't name a column.
fn names_time_and_current(comment: Row) -> Bool {
  time = time_column_in(comment) else return false
  has_number =
    comment.cells[time].split(' ').list().any(word => word.bytes.first() is some('0'..='9'))
  is_amount = has_number and comment.column_named(time_names) is none
  not is_amount and current_column_in(comment, time) is not none
}

fn trace_of(samples: [Sample]) -> Trace {
  // Android's fuel gauge counts what leaves the battery as negative.
  sign = if samples.all(sample => sample.current() <= 0) { -1 } else { 1 }
  var trace = Trace(), first_at_time = 0
  for i in 1..samples.size {
    (held, next) = (samples[i - 1], samples[i])
    current = Current.of(sign * held.current()) else fail out_of_range(held, sign)
    until = next.time - samples[0].time
    if until < trace.end {
      fail Problem { message: "Line {next.line}: the time goes backward." }
    }

    if until > longest_trace {
      fail Problem { message: "Line {next.line}: that's over a week in. Check the time's unit." }
    }

    if until == trace.end { continue }

    // Just two rows with one time may be the corners of a step, so then the last counts.
    together = samples[first_at_time..i]
    trace.extend(until, if together.size < 3 { current } else { mean_of(together, sign) })
    first_at_time = i
  }

  if trace.end < 10 * millisecond {
    fail Problem { message: "It needs to cover at least 10 ms." }
  }

  trace
}

// The samples have been checked. They're added up in picoamperes, so that a half is exact and the
// fractions of a microampere count. That can round one that's just in range up past the limit.
fn mean_of(samples: [Sample], sign: Int) -> Current {
  var total: i128 = 0
  for sample in samples { total += sign * nearest(sample.microamperes * 1e6) }
  picoamperes = Int(total / samples.size)
  min((picoamperes + 500_000) / 1_000_000, highest_current)
}

fn out_of_range(sample: Sample, sign: Int) -> Problem {
  reason = if sign * sample.current() < 0 {
    "the current is negative. Was the phone charging?"
  } else {
    "that's over 10 A. Name the unit in a heading, such as current_uA."
  }

  Problem { message: "Line {sample.line}: {reason}" }
}

// Where a task log keeps each thing. `end` holds a length if `is_length`.
data Layout { task: Int, start: Int, end: Int, is_length: Bool, radio: Int? }

// A column that no heading names is taken by its position, unless it's named as something else.
fn layout_of(header: Row, rows: [Row]) -> Layout {
  (end, length) = (end_column_in(header), column_for(header, length_names))
  layout = Layout {
    task: task_column_in(header) else by_position(header, 0),
    start: start_column_in(header) else by_position(header, 1),
    end: end else length else by_position(header, 2),
    is_length: end is none and length is not none,
    radio: column_for(header, radio_names) else unnamed_radio(header, rows),
  }

  needed = Set.of([layout.task, layout.start, layout.end])
  if needed.size < 3 or (layout.radio is some(radio) and needed.has(radio)) {
    fail header.problem(ask_for_task_names)
  }

  layout
}

const ask_for_task_names = "name the columns, as in task,start,end,radio."

// A heading such as "finish_time" may be over the start or the end, but not over the task.
fn by_position(header: Row, column: Int) -> Int {
  alone = header.only(column)
  if is_recognized(alone) or (column == 0 and alone.column_named(time_names) is not none) {
    fail header.problem(ask_for_task_names)
  }

  column
}

fn task_column_in(header: Row) -> Int? {
  column_called(header, "task") else header.cells.find_where(heading => is_task_heading(heading))
}

fn start_column_in(header: Row) -> Int? {
  column_for(header, start_names)
    else column_called(header, "from")
    else header.cells.find_where(
      heading => sheet.words_of(heading).has("time") and not is_time_spent(heading)
    )
}

fn end_column_in(header: Row) -> Int? {
  column_for(header, ["end", "stop"]) else column_called(header, "to")
}

// Under a heading that isn't recognized, the fourth column has to look like the radio's.
fn unnamed_radio(header: Row, rows: [Row]) -> Int? {
  if header.cells.is_empty() {
    return if rows.any(row => row.cells.size > 3) { 3 } else { none }
  }

  alone = header.only(3)
  is_time =
    alone.column_named(time_names) is not none or sheet.time_unit(header.heading(3)) is not none
  if is_time or is_recognized(alone) { return none }
  cells = rows.map(row => row.cells.get(3) else "")
  has_answers = cells.all(cell => answer_in(cell.lower_ascii()) is not none)
  if has_answers and cells.any(cell => not cell.is_empty()) { 3 } else { none }
}

// Whether a heading names one of a task log's columns, or an amount that's none of them.
fn is_recognized(header: Row) -> Bool {
  header.column_named(start_names + length_names + radio_names) is not none
    or (task_column_in(header) else column_called(header, "from") else end_column_in(header))
      is not none
    or header.cells.any(heading => is_time_spent(heading) or quantities.names_any(heading))
}

// A heading such as "cpu_time" is for how long something took, and not for when.
fn is_time_spent(heading: Str) -> Bool {
  words = sheet.words_of(heading)
  words.has("time") and words.any(word => word is "cpu" | "busy" | "wait" | "total")
}

fn names_task_and_start(comment: Row) -> Bool {
  task_column_in(comment) is some(task)
    and start_column_in(comment) is some(start)
    and task != start
}

// A heading that's just the first of the names wins over one that only has a name among its words.
fn column_for(header: Row, names: [Text]) -> Int? {
  column_called(header, names[0]) else header.column_named(names)
}

// The column whose heading is just this name, apart from "time" or a unit.
fn column_called(header: Row, name: Str) -> Int? {
  header.cells.find_where(heading => {
    words = sheet.words_of(heading).filter(word => word != "time" and sheet.time_unit(word) is none)
    words.size == 1 and words[0] == name
  })
}

// Reads rows of a task, a start, an end and whether it used the radio. Its times are on the current
// log's clock, and in the same unit unless their headings name another.
pub fn read_runs(pasted: Str, log: CurrentLog) -> List<Run> {
  (header, rows) = split_header(pasted, 1, names_task_and_start)
  layout = layout_of(header, rows)
  start_unit = sheet.time_unit(header.heading(layout.start)) else log.unit
  end_unit = sheet.time_unit(header.heading(layout.end)) else start_unit

  rows.map(row => {
    task = row.cell(layout.task, "task's name")
    from = read_time(row, layout.start, start_unit, log.is_clock, log.origin + log.trace.end / 2)
    to = if layout.is_length {
      from + read_time(row, layout.end, end_unit, false, 0)
    } else {
      log.end_of_run(from, read_time(row, layout.end, end_unit, log.is_clock, from))
    }

    if to < from { fail row.problem("it ends before it starts.") }

    // An event that's logged with no length still has to overlap its wake-up.
    logged = Span { from, to: if to == from { from + millisecond } else { to } }
    span = log.timing().place(logged.shifted(-log.origin), log.trace.end)
    Run { task, span, uses_radio: read_radio(row, layout.radio) }
  })
}

// A time of day that seems to be before a run's start is the next day's, if the log covers both.
fn CurrentLog.end_of_run(self, from: Int, end: Int) -> Int {
  is_next_day = @is_clock and end < from and @origin <= from and end + day <= @origin + @trace.end
  if is_next_day { end + day } else { end }
}

fn is_task_heading(heading: Str) -> Bool {
  sheet.words_of(heading).last() is some("task" | "name" | "app" | "job" | "process")
}

// With no such column, any task may have used the radio. A blank in one means that it didn't.
fn read_radio(row: Row, column: Int?) -> Bool {
  at = column else return true
  answer_in((row.cells.get(at) else "").lower_ascii()) else fail row.refusal(at, "yes or no")
}

table answer_in(cell: Str) -> Bool? {
  "yes" or "y" or "true" or "1" or "radio" => true
  "no" or "n" or "false" or "0" or ""      => false
  else                                     => none
}

// The header is empty if the log has none. A comment may stand in for it, if it `names_enough`.
fn split_header(pasted: Str, time_column: Int, names_enough: fn(Row) -> Bool) -> (Row, List<Row>) {
  var rows = sheet.rows(pasted)
  has_header = rows.first() is some(first) and is_header(first, time_column)
  var header = if has_header { rows.remove(0) } else { Row { line: 0, cells: [] } }

  // A single heading is a title, and says nothing of the columns.
  if header.width() <= 1 and sheet.comment_above(pasted, rows) is some(comment) {
    if names_enough(comment) { header = comment }
  }

  if header.cells.size > 1 { check_widths(header, rows) }
  (header, rows)
}

// A header has letters where a time would begin. A row that has numbers too is taken for one with a
// mistake in it, unless it names a time and a current, since a meter may number its other channels.
fn is_header(row: Row, time_column: Int) -> Bool {
  from_time = row.cells[min(time_column, row.cells.size)..]
  byte = from_time.first_where(cell => not cell.is_empty())?.bytes.first() else return false
  if byte.is_digit() or byte is '-' | '+' | '.' { return false }
  not row.cells.any(cell => sheet.is_number(cell))
    or (row.column_named(time_names) is not none and row.column_named(["current"]) is not none)
}

// A row with a cell too many, or a heading with a space in it, would put cells under the wrong
// headings.
fn check_widths(header: Row, rows: [Row]) {
  width = header.cells.size
  for row in rows {
    if row.cells[min(width, row.cells.size)..].any(cell => not cell.is_empty()) {
      fail row.problem("it has more cells than headings.")
    }
  }

  if header.separator == ' ' and not rows.is_empty() and rows.all(row => row.cells.size < width) {
    fail header.problem(
      "it has more headings than columns. Write each as one word, such as time_ms."
    )
  }
}

// A time of day is taken to be on the day that's closest to `near`.
fn read_time(row: Row, column: Int, unit: F64, is_clock: Bool, near: Int) -> Int {
  cell = row.number_cell(column, "time")
  if not is_clock {
    return sheet.scaled(cell, unit) else fail row.refusal(column, "a time such as 12.5")
  }

  time = sheet.clock_time(cell) else fail row.refusal(column, "a time of day such as 23:41:07.250")
  on_nearest_day(time, near)
}
