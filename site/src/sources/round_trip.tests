// Writes generated logs in each unit and layout, and reads them back. No claim covers reading, and
// every figure on the page rests on it.
import random
import ../rules/activity { Run }
import ../rules/examples
import ../rules/span { Span }
import ../rules/trace { Trace }
import ./logs
import ./sheet

// `per_millisecond` and `per_milliampere` say how many of the unit make one.
table TimeUnit | heading: Str | per_millisecond: F64 {
  nanoseconds  | "ns"         | 1e6
  microseconds | "us"         | 1e3
  milliseconds | "ms"         | 1.0
  seconds      | "s"          | 1e-3
  minutes      | "min"        | 1.0 / 60_000.0
  hours        | "h"          | 1.0 / 3_600_000.0
}

table CurrentUnit | heading: Str | per_milliampere: F64 {
  nanoamperes     | "nA"         | 1e6
  microamperes    | "µA"         | 1e3
  milliamperes    | "mA"         | 1.0
  amperes         | "A"          | 1e-3
}

table Separator | text: Str | decimal_mark: Str {
  comma         | ","       | "."
  semicolon     | ";"       | ","
  tab           | "\t"      | "."
  space         | " "       | "."
}

table Answer | word: Str | uses_radio: Bool {
  yes        | "yes"     | true
  y          | "Y"       | true
  is_true    | "TRUE"    | true
  one        | "1"       | true
  no         | "No"      | false
  n          | "n"       | false
  is_false   | "false"   | false
  zero       | "0"       | false
}

type Milliseconds = Int where 10 <= it <= 3_600_000
type Microamperes = Int where 0 <= it <= 10_000_000
type Step { length: Milliseconds, current: Microamperes }
type Steps = List<Step> where 1 <= it.size <= 20
type Job { start: i32, length: Milliseconds, answer: Answer }

fn TimeUnit.write(self, milliseconds: Int) -> Text {
  (F64(milliseconds) * @per_millisecond).to_fixed(12)
}

fn Separator.row(self, cells: [Text]) -> Text {
  "{cells.map(cell => cell.replace(".", @decimal_mark)).join(@text)}\n"
}

test "readings are read back in any unit, with any separator, origin or sign" (
  steps: Steps,
  origin: i32,
  time_unit: TimeUnit,
  current_unit: CurrentUnit,
  separator: Separator,
  is_negative: Bool,
) {
  var pasted = separator.row(["time_{time_unit.heading}", "current_{current_unit.heading}"])
  var expected = Trace(), time = Int(origin)
  for step in steps {
    current = F64(if is_negative { -step.current } else { step.current }) / 1000.0
    pasted.add(separator.row([
      time_unit.write(time),
      (current * current_unit.per_milliampere).to_fixed(6),
    ]))
    time += step.length
    expected.extend(expected.end + step.length * 1000, step.current)
  }

  pasted.add(separator.row([time_unit.write(time), "0"]))
  log = logs.read_current(pasted)
  expect log.trace == expected and log.origin == Int(origin) * 1000
}

// A start with no unit is in the current log's, and an end with none is in the start's.
test "runs are read back in any unit, with an end or a length" (
  jobs: List<Job>,
  origin: i32,
  units: (TimeUnit, TimeUnit?, TimeUnit?),
  separator: Separator,
  is_length: Bool,
) {
  (log_unit, named_start, named_end) = units
  start_unit = named_start else log_unit
  end_unit = named_end else start_unit
  times = [log_unit.write(origin), log_unit.write(Int(origin) + 1000)]
  log = logs.read_current("time_{log_unit.heading},mA\n{times[0]},4\n{times[1]},4")

  start = "start_{named_start?.heading else ""}"
  end = "{if is_length { "duration" } else { "end" }}_{named_end?.heading else ""}"
  var pasted = separator.row([start, end, "radio", "task"]), expected = List<Run>()
  for i, job in jobs {
    last = if is_length { job.length } else { Int(job.start) + job.length }
    pasted.add(separator.row([
      start_unit.write(job.start),
      end_unit.write(last),
      job.answer.word,
      "job{i}",
    ]))
    from = (Int(job.start) - origin) * 1000
    span = Span { from, to: from + job.length * 1000 }
    expected.push(Run { task: "job{i}", span, uses_radio: job.answer.uses_radio })
  }

  expect logs.read_runs(pasted, log) == expected
}

type Minute = Int where 0 <= it < 24 * 60

fn time_of_day(minutes: Int) -> Text {
  "{(minutes / 60 % 24).zero_pad(2)}:{(minutes % 60).zero_pad(2)}"
}

test "a run is put in the right place in a whole day's log, whenever that begins" (
  origin: Minute,
  start: Minute,
) {
  readings = [0, 8, 16, 24].map(hours => "{time_of_day(origin + hours * 60)},4")
  log = logs.read_current(readings.join("\n"))
  runs = logs.read_runs("a,{time_of_day(origin + start)},{time_of_day(origin + start + 1)}", log)
  expect log.trace.end == 86_400_000_000
  expect runs.map(run => run.span)
    == [Span { from: start * 60_000_000, to: (start + 1) * 60_000_000 }]
}

table Cell  | written: Str | meant: Str {
  blank     | ""           | ""
  word      | "sync"       | "sync"
  dotted    | "com.mail"   | "com.mail"
  padded    | " a b "      | "a b"
  comma     | "\"a,b\""    | "a,b"
  semicolon | "\"a;b\""    | "a;b"
  fraction  | "\"1,5\""    | "1,5"
}

test "each cell is read as it was written, and in its own column" (
  cells: List<(Cell, Cell, Cell)>,
) {
  separator = each(",", ";", "\t")
  indent = each("", "\t")
  var pasted = "{indent}{["a", "b", "c", "d"].join(separator)}"
  for (a, b, c) in cells {
    pasted.add("\n{indent}{[a.written, b.written, "7", c.written].join(separator)}")
  }

  expect sheet.rows(pasted)[1..].map(row => List.filled_by(4, i => Text(row.cells.get(i) else "")))
    == cells.map(((a, b, c)) => [a.meant, b.meant, "7", c.meant].map(cell => Text(cell)))
}

test "a stray word among a run's cells is refused on any line, with headings or without" (
  separator: Separator,
  has_headings: Bool,
) {
  var rows = List.filled_by(3, i => [Text("job"), "{i}", "{i + 1}"].list())
  rows[each(0..3)].insert(each(1..3), "word")
  headings = if has_headings { separator.row(["task", "start", "end"]) } else { "" }
  pasted = headings + rows.map(row => separator.row(row)).join("")
  expect logs.read_runs(pasted, logs.read_current("0,4\n60,4")) fails _
}

test "a stray number among a reading's cells is refused, if there are headings" (
  separator: Separator,
) {
  line = each(0..3)
  var rows = List.filled_by(3, i => [Text("{i}"), "4"].list())
  rows[line].insert(each(0..3), "{line}")
  pasted = separator.row(["time", "mA"]) + rows.map(row => separator.row(row)).join("")
  expect logs.read_current(pasted) fails _
}

type Spelling = snake | camel | pascal | shouted | spaced

fn Spelling.heading(self, words: Str) -> Text {
  parts = words.split(' ').list()
  capitalized = parts.map(part => part.first_bytes(1).upper_ascii() + part[1..])
  match self {
    :snake => parts.join("_")
    :camel => parts[0] + capitalized[1..].join("")
    :pascal => capitalized.join("")
    :shouted => parts.join("_").upper_ascii()
    :spaced => capitalized.join(" ")
  }
}

// Each column is a heading and its cells. They're shuffled by the seed.
fn Spelling.log(self, take columns: List<(Text, List<Text>)>, seed: Int) -> Text {
  var rng = random.new(seed)
  rng.shuffle(edit columns)
  rows = List.filled_by(columns[0].1.size, i => columns.map(it => it.1[i]).join(","))
  "{columns.map(it => @heading(it.0)).join(",")}\n{rows.join("\n")}"
}

test "readings are the same however their headings are spelled and ordered" (
  spelling: Spelling,
  seed: u8,
) {
  time = "{each("time", "current time", "elapsed")} {each("ms", "msec", "millis", "millisecond")}"
  current = "{each("current", "battery")} {each("ua", "microamp", "microamperes")}"
  pasted =
    spelling.log([(time, ["0", "1500"]), (current, ["4000", "0"]), ("sample", ["1", "2"])], seed)
  expect logs.read_current(pasted).trace == examples.trace_of([(1500, 4)])
}

test "a run is the same however its headings are spelled and ordered, and needs all three" (
  spelling: Spelling,
  seed: u8,
) {
  log = logs.read_current("0,4\n60,4")
  var columns: List<(Text, List<Text>)> = [
    (each("task", "app name"), ["1"]),
    ("start time ms", ["1"]),
    ("{each("duration", "dur", "elapsed")} ms", ["1"]),
    ("uses radio", ["0"]),
  ]
  expect logs.read_runs(spelling.log(columns, seed), log) == [examples.local("1", 1, 2)]
  _ = columns.remove(each(0..3))
  expect logs.read_runs(spelling.log(columns, seed), log) fails _
}

// Times are in hours from the first reading. With no dates, a run can only be placed if it meets
// the log on just one day. An end can be told from a mistake if it's soon, or both are in the log.
test "a run in times of day is put on the day when it meets the log" {
  origin = each(0, 19 * 60, 23 * 60 + 30)
  log_length = each(2, 8, 14, 22)
  readings = [0, log_length / 2, log_length].map(at => "{time_of_day(origin + at * 60)},4")
  log = logs.read_current(readings.join("\n"))
  for from in -23..log_length {
    for to in max(from, 0) + 1..from + 24 {
      if from + 24 < log_length or to > 24 { continue }
      (start, end) = (time_of_day(origin + (from + 24) * 60), time_of_day(origin + to * 60))
      expected = examples.radio("a", from * 3_600_000, to * 3_600_000)
      expect logs.read_runs("task,start,duration_h\na,{start},{to - from}", log) == [expected]
      if to - from < 12 or (0 <= from and to <= log_length) {
        expect logs.read_runs("a,{start},{end}", log) == [expected]
      }
    }
  }
}

type Nanoamperes = Int where 0 <= it <= 10_000_000_000
type Burst = List<Nanoamperes> where 1 <= it.size <= 8

// Each burst is the rows of one second. The last two rows share the time that marks the end.
test "three or more rows with one time count equally, and of two the last counts" (
  bursts: List<Burst>,
  first: Burst,
) {
  (all, sign) = ([first] + bursts, each("", "-"))
  var pasted = "s,nA\n"
  for i, burst in all {
    for current in burst { pasted.add("{i},{sign}{current}\n") }
  }

  readings = logs.read_current("{pasted}{all.size},{sign}9000\n{all.size},0").trace.readings
  expect readings.size == all.size
  for i, burst in all {
    counted = if burst.size >= 3 { burst[..] } else { burst[burst.size - 1..] }
    error = readings[i].current * 1000 * counted.size - counted.sum()
    expect readings[i].span == examples.ms(i * 1000, (i + 1) * 1000)
    expect -500 * counted.size < error <= 500 * counted.size
  }
}

table Mark | text: Str {
  bare     | "#"
  spaced   | "# "
  doubled  | "## "
  tabbed   | "#\t"
  indented | "  # "
}

// Neither log would be read alike by position, or in the usual units.
const current_headings: List<Text> = ["Current (A)", "time_ms"]
const current_rows: List<List<Text>> = [["0.004", "0"], ["0.09", "1500"], ["0", "2000"]]
const task_headings: List<Text> = ["start_s", "duration_ms", "task"]
const task_rows: List<List<Text>> = [["1", "500", "a"], ["1.5", "100", "b"]]

fn expect_usual_logs(current: Str, tasks: Str) {
  log = logs.read_current(current)
  expect log.trace == examples.trace_of([(1500, 4), (500, 90)])
  expect logs.read_runs(tasks, log)
    == [examples.radio("a", 1000, 1500), examples.radio("b", 1500, 1600)]
}

fn Separator.rows(self, rows: [List<Text>]) -> Text { rows.map(row => @row(row)).join("") }

// A program that's given its headings as one string may not separate them as it does the rows.
test "headings mean the same after a #, whatever other comments there are" (
  mark: Mark,
  in_headings: Separator,
  in_rows: Separator,
) {
  (before, after) = each(("", ""), ("# time,current\n\n# task,start,end\n", "\n"))
  current =
    "{before}{mark.text}{in_headings.row(current_headings)}{after}{in_rows.rows(current_rows)}"
  tasks = "{before}{mark.text}{in_headings.row(task_headings)}{after}{in_rows.rows(task_rows)}"
  expect_usual_logs(current, tasks)
  expect_usual_logs("Night\n{current}# time,current", "{tasks}# task,start,end")
}

fn Separator.numbered(self, headings: List<Text>, rows: [List<Text>]) -> Text {
  numbered = List.filled_by(rows.size, i => [Text("{i + 1}")] + rows[i])
  @row(["#"] + headings) + @rows(numbered)
}

test "a # may be the heading of the rows' numbers" (separator: Separator) {
  expect_usual_logs(
    separator.numbered(current_headings, current_rows),
    separator.numbered(task_headings, task_rows),
  )
}

test "a # line changes nothing in a log that has headings of its own" (separator: Separator) {
  expect_usual_logs(
    "# {separator.row(["time_s", "current_uA"])}{separator.rows([current_headings] + current_rows)}",
    "# {separator.row(["task", "start", "end"])}{separator.rows([task_headings] + task_rows)}",
  )
}

test "a # line that doesn't have the headings of these rows changes nothing" (
  separator: Separator,
) {
  rows = separator.rows([["0", "4", "3.8"], ["1.5", "90", "3.8"], ["2", "4", "3.8"]])
  comments: List<List<Text>> = [
    ["time_ms", "current_A"],
    ["time_ms", "current_A", "voltage", "note"],
    ["time_ms", "vbat", "ibat"],
    ["t", "current_A", "voltage"],
    ["current_time_ms", "b", "c"],
    ["every 100 ms", "4 mA", "quiet"],
    ["time_ms", "phone A", "quiet"],
  ]
  expect logs.read_current("# {separator.row(each(comments))}{rows}") == logs.read_current(rows)
  expect logs.read_current("# time_ms,current_A,V\n# night 3\n{rows}") == logs.read_current(rows)

  log = logs.read_current(rows)
  tasks = separator.rows([["a", "1", "2", "no"], ["b", "3", "4", "yes"]])
  task_comments: List<List<Text>> = [
    ["task", "start_ms", "end_ms"],
    ["task", "a_ms", "b_ms", "radio"],
    ["who", "start_ms", "end_ms", "radio"],
    ["sync", "1", "2", "yes"],
  ]
  for comment in task_comments {
    expect logs.read_runs("# {separator.row(comment)}{tasks}", log) == logs.read_runs(tasks, log)
  }
}

test "a sentence above rows with commas isn't headings, and nor is a line with a stray quote" {
  rows = "0,4,3.8\n1.5,90,3.8\n2,4,3.8"
  comment = each("time and current", "\"time_ms,current_A,voltage")
  expect logs.read_current("# {comment}\n{rows}") == logs.read_current(rows)
}

test "a # heads one column at most, and only before a separator" {
  rows = "0,4,3.8,20\n1,90,3.8,20\n2,4,3.8,20"
  comment = each("#,time_ms,current_A", "# time_ms,current_A,voltage")
  expect logs.read_current("{comment}\n{rows}") == logs.read_current(rows)
}

test "a row that's too wide for headings after a # is refused, as it is for any others" {
  expect logs.read_current("\n# time_s,current_A\n0,0.004\n1,0,2\n2,0") fails sheet.Problem {
    message: "Line 4: it has more cells than headings.",
  }

  expect logs.read_current("\n# time_s,current_V\n0,4\n2,0") fails sheet.Problem {
    message: "Line 2: name the columns, as in time_s,current_mA.",
  }
}
