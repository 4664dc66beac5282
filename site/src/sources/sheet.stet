// Reads pasted text as rows of cells, and cells as times, other quantities, and yes or no.
import csv
import ../rules/span { hour, minute, second }

pub data Problem { message: Text }

pub data Row { line: Int, cells: List<Text>, separator: u8 = ' ' }

// Cells may be separated by commas, semicolons, tabs or spaces. A line that begins with # is
// left out.
pub fn rows(pasted: Str) -> List<Row> {
  lines = trimmed(pasted.lines().map(line => if is_comment(line) { "" } else { line }))
  last = lines.last_where(line => not line.is_empty()) else return []
  if not has_separator(last) { return spaced_rows(lines) }
  separated_rows(lines, csv.guess_separator(lines.join("\n")))
}

fn is_comment(line: Str) -> Bool { line.trim().starts_with("#") }

fn has_separator(line: Str) -> Bool { line.bytes.any(byte => byte is ',' | ';' | '\t') }

fn separated_rows(lines: [Text], separator: csv.Separator) -> List<Row> {
  text = lines.map(line => if separator == '\t' { line[..] } else { line.trim() }).join("\n")
  var reader = csv.reader(text, separator), found = List<Row>()
  while (reader.next() catch e {
    fail Problem { message: "Line {e.line}: {e.kind.message()}." }
  }) {
    found.push(Row {
      line: reader.line,
      cells: reader.row.map(cell => Text(cell.trim())),
      separator,
    })
  }

  found
}

// A tab at the start of a line is kept, since it follows a blank cell, unless every line has it.
fn trimmed(lines: [Str]) -> List<Text> {
  indent = lines.filter(line => not line.is_blank()).map(line => leading_tabs(line)).min() else 0
  lines.map(line => {
    blank_cells = if line.is_blank() { 0 } else { leading_tabs(line) - indent }
    "\t".repeat(blank_cells) + line.trim()
  })
}

fn leading_tabs(line: Str) -> Int { line.bytes.find_where(byte => byte != '\t') else line.size }

fn spaced_rows(lines: [Text]) -> List<Row> {
  var found = List<Row>()
  for i, line in lines {
    var cells = List<Text>()
    for word in line.trim().split(' ') {
      // A heading's unit may follow it in brackets, as in "Time (ms)".
      is_unit = found.is_empty() and word.bytes.first() is some('(' | '[')
      if is_unit and cells.last() is some(heading) and not is_number(heading) {
        cells[cells.size - 1].add(" {word}")
      } else if not word.is_empty() {
        cells.push(word)
      }
    }

    if not cells.is_empty() { found.push(Row { line: i + 1, cells }) }
  }

  found
}

// The last comment before a log's rows, if it has a cell for each of their columns.
pub fn comment_above(pasted: Str, body: [Row]) -> Row? {
  first = try body.first()
  above = pasted.lines()[..first.line - 1]
  at = try above.find_last_where(is_comment)
  line = above[at].trim()
  text = line[line.bytes.skip(0, marks)..]
  comment = Row { ..try split_comment(text.trim(), first.separator), line: at + 1 }
  if comment.fits(body) { return comment }

  // The # may be a heading itself. Between spaces, only the rows' numbers show that it is.
  is_heading = match first.separator {
    '\t' => text.starts_with("\t")
    ' ' => text.starts_with(" ") and are_numbered(body)
    else => false
  }

  numbered = Row { ..comment, cells: ["#"] + comment.cells }
  if is_heading and numbered.fits(body) { numbered } else { none }
}

const marks = ascii_set("#")

// A program that's given its headings as one string may not separate them as it does the rows. But
// spaces between plain words may just be those of a sentence.
fn split_comment(text: Str, usual: u8) -> Row? {
  if not has_separator(text) {
    is_sentence = usual != ' ' and not text.bytes.any(byte => byte is '_' | '(' | '[')
    return if is_sentence { none } else { spaced_rows([text]).first() }
  }

  separator = if usual != ' ' and text.bytes.has(usual) { usual } else { csv.guess_separator(text) }
  (separated_rows([text], separator) catch _ { return none }).first()
}

// One row is enough, since others may leave off their last cells, or have a mistake to report.
fn Row.fits(self, body: [Row]) -> Bool {
  body.any(row => row.width() <= @width() <= row.cells.size)
}

fn are_numbered(body: [Row]) -> Bool {
  first = body[0].cells[0].to_int() else return false
  every i, row in body { row.cells[0].to_int()?.checked_sub(i) == first }
}

// How many cells it has, apart from blank ones at its end.
pub fn Row.width(self) -> Int {
  (@cells.find_last_where(cell => not cell.is_empty()) else -1) + 1
}

pub fn Row.problem(self, message: Str) -> Problem { Problem { message: "Line {@line}: {message}" } }

pub fn Row.cell(self, column: Int, meaning: Str) -> Str {
  cell = @cells.get(column) else fail @problem("the {meaning} is missing.")
  if cell.is_empty() { fail @problem("the {meaning} is missing.") }
  cell
}

// A spreadsheet uses semicolons where the decimal mark is a comma.
pub fn Row.number_cell(self, column: Int, meaning: Str) -> Text {
  cell = @cell(column, meaning)
  if @separator == ';' { cell.replace(",", ".") } else { Text(cell) }
}

pub fn Row.refusal(self, column: Int, meaning: Str) -> Problem {
  @problem("“{@cells[column].first_bytes(40)}” isn't {meaning}.")
}

// Whether a cell holds a quantity or a time of day.
pub fn is_number(cell: Str) -> Bool {
  number = cell.replace(",", ".")
  number.to_float() is not none or clock_time(number) is not none
}

// A number times its unit. It's none past where a float has every whole number.
pub fn quantity(cell: Str, unit: F64) -> F64? {
  number = (try cell.to_float()) * unit
  if number.abs() < 9e15 { number } else { none }
}

// The same, to the nearest whole one.
pub fn scaled(cell: Str, unit: F64) -> Int? { (try quantity(cell, unit)).round().to_int() }

pub fn yes_or_no(cell: Str) -> Bool? { answer_in(cell.lower_ascii()) }

table answer_in(cell: Str) -> Bool? {
  "yes" or "y" or "true" or "1" or "radio" => true
  "no" or "n" or "false" or "0" or ""      => false
  else                                     => none
}

// Reads hours and minutes, with or without seconds, such as 23:41:07.250.
pub fn clock_time(cell: Str) -> Int? {
  (hours, some(rest)) = cell.cut(':') else return none
  (minutes, seconds) = rest.cut(':')
  (whole_hours, whole_minutes) = (try hours.parse_digits(10), try minutes.parse_digits(10))
  fraction = try scaled(seconds else "0", F64(second))
  if whole_hours > 999 or whole_minutes > 59 or not (0 <= fraction <= minute) { return none }
  whole_hours * hour + whole_minutes * minute + fraction
}
