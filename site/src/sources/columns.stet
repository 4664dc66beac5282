// Finds a log's headings, and which column holds each thing. A column that no heading names is
// taken by its position, unless its own heading names something else.
import ./heading { Heading, Meaning }
import ./sheet { Problem, Row }

// It has no headings if the log has none.
pub type Header { row: Row, headings: List<Heading> }

fn Header.new(take row: Row) -> Header {
  headings = row.cells.map(cell => Heading(cell))
  Header { row, headings }
}

// It's blank if the log has no heading for the column.
pub fn Header.heading(self, column: Int) -> Heading { @headings.get(column) else Heading("") }

// The column whose heading names this most plainly, or the first of several that tie.
fn Header.column_of(self, meaning: Meaning, apart_from: Int? = none) -> Int? {
  var ranked = List<(Int, Int)>()
  for column, heading in @headings {
    if column != apart_from and heading.rank_as(meaning) is some(rank) {
      ranked.push((rank, column))
    }
  }

  ranked.min()?.1
}

fn Header.plainly_names(self, meaning: Meaning) -> Bool {
  @headings.any(heading => heading.plainly_names(meaning))
}

// The columns that may be taken by their position.
table Usual | position: Int {
  time      | 0
  current   | 1
  task      | 0
  start     | 1
  end       | 2
  radio     | 3
}

fn Header.by_position(self, wanted: Usual) -> Int? {
  if names_something_else(@heading(wanted.position), wanted) { none } else { wanted.position }
}

// A heading such as "finish_time" may be over a start or an end, but not a task or the radio.
fn names_something_else(heading: Heading, wanted: Usual) -> Bool {
  match wanted {
    :time => heading.names_any_quantity()
    :current => heading.names(:time) or heading.names_other_quantity()
    :start | :end => is_recognized(heading)
    :task => is_recognized(heading) or heading.plainly_names(:time)
    :radio => is_recognized(heading) or heading.names(:time) or heading.time_unit() is not none
  }
}

// Whether a heading names one of a task log's columns, or an amount that's none of them.
fn is_recognized(heading: Heading) -> Bool {
  meanings = [Meaning.task, :start, :end, :length, :radio, :time_spent]
  meanings.any(meaning => heading.names(meaning)) or heading.names_any_quantity()
}

// The columns of the time and the current.
pub fn of_current_log(header: Header) -> (Int, Int) {
  time = time_column_in(header) else fail header.ask_for("time_s,current_mA")
  current = current_column_in(header, time) else fail header.ask_for("time_s,current_mA")
  (time, current)
}

fn Header.ask_for(self, example: Str) -> Problem {
  @row.problem("name the columns, as in {example}.")
}

// A unit alone is no surer than a position, since it may be part of another, as in "Energy (W s)".
fn time_column_in(header: Header) -> Int? {
  column = header.column_of(:time) else Usual.time.position
  if header.plainly_names(:time) or is_title_at_most(header.row) { return column }
  if names_something_else(header.heading(column), :time) { none } else { column }
}

// The current is only guessed from two columns, since a third may be the voltage. Even a heading
// that says "current" may be in volts.
fn current_column_in(header: Header, time: Int) -> Int? {
  guess = if header.row.width() > 2 { none } else { header.by_position(:current) }
  column = header.column_of(:current, apart_from: time) else (try guess)
  if column == time or header.heading(column).names_other_quantity() { none } else { column }
}

// Where a task log keeps each thing. `end` holds a length if `is_length`.
pub data Layout { task: Int, start: Int, end: Int, is_length: Bool, radio: Int? }

pub fn of_task_log(header: Header, rows: [Row]) -> Layout {
  layout_of(header, rows) else fail header.ask_for("task,start,end,radio")
}

fn layout_of(header: Header, rows: [Row]) -> Layout? {
  (end, length) = (header.column_of(:end), header.column_of(:length))
  layout = Layout {
    task: try (header.column_of(:task) else header.by_position(:task)),
    start: try (named_start(header) else header.by_position(:start)),
    end: try (end else length else header.by_position(:end)),
    is_length: end is none and length is not none,
    radio: header.column_of(:radio) else unnamed_radio(header, rows),
  }

  // No column is read as two things.
  needed = Set.of([layout.task, layout.start, layout.end])
  if needed.size < 3 or (layout.radio is some(radio) and needed.has(radio)) { return none }
  layout
}

fn named_start(header: Header) -> Int? { header.column_of(:start) else header.column_of(:moment) }

// Under a heading that isn't recognized, the column has to look like the radio's.
fn unnamed_radio(header: Header, rows: [Row]) -> Int? {
  column = try header.by_position(:radio)
  if header.headings.is_empty() {
    return if rows.any(row => row.cells.size > column) { column } else { none }
  }

  cells = rows.map(row => row.cells.get(column) else "")
  has_answers = cells.all(cell => sheet.yes_or_no(cell) is not none)
  if has_answers and cells.any(cell => not cell.is_empty()) { column } else { none }
}

// Each of these gives a log's header, and the rows below it.
pub fn split_current_log(pasted: Str) -> (Header, List<Row>) {
  split_header(pasted, Usual.time.position, names_time_and_current)
}

pub fn split_task_log(pasted: Str) -> (Header, List<Row>) {
  split_header(pasted, Usual.start.position, names_task_and_start)
}

// A comment may stand in for the header, if it `names_enough`.
fn split_header(
  pasted: Str,
  time_column: Int,
  names_enough: fn(Header) -> Bool,
) -> (Header, List<Row>) {
  var rows = sheet.rows(pasted)
  has_header = rows.first() is some(first) and is_header(first, time_column)
  var header = Header(if has_header { rows.remove(0) } else { Row { line: 0, cells: [] } })
  if is_title_at_most(header.row) and sheet.comment_above(pasted, rows) is some(row) {
    comment = Header(row)
    if names_enough(comment) { header = comment }
  }

  if header.headings.size > 1 { check_widths(header.row, rows) }
  (header, rows)
}

// A single heading is a title, and says nothing of the columns.
fn is_title_at_most(header: Row) -> Bool { header.width() <= 1 }

// A unit after a number, as in "every 100 ms", doesn't name a column.
fn names_time_and_current(comment: Header) -> Bool {
  time = comment.column_of(:time) else return false
  is_amount = comment.heading(time).has_number() and not comment.plainly_names(:time)
  not is_amount and comment.column_of(:current, apart_from: time) is not none
}

fn names_task_and_start(comment: Header) -> Bool {
  comment.column_of(:task) is some(task) and named_start(comment) is some(start) and task != start
}

// A header has letters where a time would begin. A row that has numbers too is taken for one with a
// mistake in it, unless it names a time and a current, since a meter may number its other channels.
fn is_header(row: Row, time_column: Int) -> Bool {
  from_time = row.cells[min(time_column, row.cells.size)..]
  byte = from_time.first_where(cell => not cell.is_empty())?.bytes.first() else return false
  if byte.is_digit() or byte is '-' | '+' | '.' { return false }
  if not row.cells.any(cell => sheet.is_number(cell)) { return true }
  header = Header(row)
  header.plainly_names(:time) and header.plainly_names(:current)
}

// A row with a cell too many, or a heading with a space in it, would put cells under the wrong
// headings.
fn check_widths(header: Row, rows: [Row]) {
  width = header.cells.size
  for row in rows {
    if row.cells[min(width, row.cells.size)..].any(cell => not cell.is_empty()) {
      fail row.problem("it has more cells than headings.")
    }
  }

  if header.separator == ' ' and not rows.is_empty() and rows.all(row => row.cells.size < width) {
    fail header.problem(
      "it has more headings than columns. Write each as one word, such as time_ms."
    )
  }
}
