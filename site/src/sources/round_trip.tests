// Writes generated logs in each unit and layout, and reads them back. No claim covers reading, and
// every figure on the page rests on it.
import ../rules/activity { Run }
import ../rules/examples
import ../rules/span { Span }
import ../rules/trace { Trace }
import ./logs
import ./sheet
import ./writing { Minute, Separator, time_of_day }

// `per_millisecond` and `per_milliampere` say how many of the unit make one.
table TimeUnit | heading: Str | per_millisecond: F64 {
  nanoseconds  | "ns"         | 1e6
  microseconds | "us"         | 1e3
  milliseconds | "ms"         | 1.0
  seconds      | "s"          | 1e-3
  minutes      | "min"        | 1.0 / 60_000.0
  hours        | "h"          | 1.0 / 3_600_000.0
}

table CurrentUnit | heading: Str | per_milliampere: F64 {
  nanoamperes     | "nA"         | 1e6
  microamperes    | "µA"         | 1e3
  milliamperes    | "mA"         | 1.0
  amperes         | "A"          | 1e-3
}

table Answer | word: Str | uses_radio: Bool {
  yes        | "yes"     | true
  y          | "Y"       | true
  is_true    | "TRUE"    | true
  one        | "1"       | true
  no         | "No"      | false
  n          | "n"       | false
  is_false   | "false"   | false
  zero       | "0"       | false
}

type Milliseconds = Int where 10 <= it <= 3_600_000
type Microamperes = Int where 0 <= it <= 10_000_000
type Step { length: Milliseconds, current: Microamperes }
type Steps = List<Step> where 1 <= it.size <= 20
type Job { start: i32, length: Milliseconds, answer: Answer }

fn TimeUnit.write(self, milliseconds: Int) -> Text {
  (F64(milliseconds) * @per_millisecond).to_fixed(12)
}

test "readings are read back in any unit, with any separator, origin or sign" (
  steps: Steps,
  origin: i32,
  time_unit: TimeUnit,
  current_unit: CurrentUnit,
  separator: Separator,
  is_negative: Bool,
) {
  var pasted = separator.row(["time_{time_unit.heading}", "current_{current_unit.heading}"])
  var expected = Trace(), time = Int(origin)
  for step in steps {
    current = F64(if is_negative { -step.current } else { step.current }) / 1000.0
    pasted.add(separator.row([
      time_unit.write(time),
      (current * current_unit.per_milliampere).to_fixed(6),
    ]))
    time += step.length
    expected.extend(expected.end + step.length * 1000, step.current)
  }

  pasted.add(separator.row([time_unit.write(time), "0"]))
  log = logs.read_current(pasted)
  expect log.trace == expected and log.origin == Int(origin) * 1000
}

// A start with no unit is in the current log's, and an end with none is in the start's.
test "runs are read back in any unit, with an end or a length" (
  jobs: List<Job>,
  origin: i32,
  units: (TimeUnit, TimeUnit?, TimeUnit?),
  separator: Separator,
  is_length: Bool,
) {
  (log_unit, named_start, named_end) = units
  start_unit = named_start else log_unit
  end_unit = named_end else start_unit
  times = [log_unit.write(origin), log_unit.write(Int(origin) + 1000)]
  log = logs.read_current("time_{log_unit.heading},mA\n{times[0]},4\n{times[1]},4")

  start = "start_{named_start?.heading else ""}"
  end = "{if is_length { "duration" } else { "end" }}_{named_end?.heading else ""}"
  var pasted = separator.row([start, end, "radio", "task"]), expected = List<Run>()
  for i, job in jobs {
    last = if is_length { job.length } else { Int(job.start) + job.length }
    pasted.add(separator.row([
      start_unit.write(job.start),
      end_unit.write(last),
      job.answer.word,
      "job{i}",
    ]))
    from = (Int(job.start) - origin) * 1000
    span = Span { from, to: from + job.length * 1000 }
    expected.push(Run { task: "job{i}", span, uses_radio: job.answer.uses_radio })
  }

  expect logs.read_runs(pasted, log) == expected
}

test "a run is put in the right place in a whole day's log, whenever that begins" (
  origin: Minute,
  start: Minute,
) {
  readings = [0, 8, 16, 24].map(hours => "{time_of_day(origin + hours * 60)},4")
  log = logs.read_current(readings.join("\n"))
  runs = logs.read_runs("a,{time_of_day(origin + start)},{time_of_day(origin + start + 1)}", log)
  expect log.trace.end == 86_400_000_000
  expect runs.map(run => run.span)
    == [Span { from: start * 60_000_000, to: (start + 1) * 60_000_000 }]
}

table Cell  | written: Str | meant: Str {
  blank     | ""           | ""
  word      | "sync"       | "sync"
  dotted    | "com.mail"   | "com.mail"
  padded    | " a b "      | "a b"
  comma     | "\"a,b\""    | "a,b"
  semicolon | "\"a;b\""    | "a;b"
  fraction  | "\"1,5\""    | "1,5"
}

test "each cell is read as it was written, and in its own column" (
  cells: List<(Cell, Cell, Cell)>,
) {
  separator = each(",", ";", "\t")
  indent = each("", "\t")
  var pasted = "{indent}{["a", "b", "c", "d"].join(separator)}"
  for (a, b, c) in cells {
    pasted.add("\n{indent}{[a.written, b.written, "7", c.written].join(separator)}")
  }

  expect sheet.rows(pasted)[1..].map(row => List.filled_by(4, i => Text(row.cells.get(i) else "")))
    == cells.map(((a, b, c)) => [a.meant, b.meant, "7", c.meant].map(cell => Text(cell)))
}

test "a stray word among a run's cells is refused on any line, with headings or without" (
  separator: Separator,
  has_headings: Bool,
) {
  var rows = List.filled_by(3, i => [Text("job"), "{i}", "{i + 1}"].list())
  rows[each(0..3)].insert(each(1..3), "word")
  headings = if has_headings { separator.row(["task", "start", "end"]) } else { "" }
  pasted = headings + rows.map(row => separator.row(row)).join("")
  expect logs.read_runs(pasted, logs.read_current("0,4\n60,4")) fails _
}

test "a stray number among a reading's cells is refused, if there are headings" (
  separator: Separator,
) {
  line = each(0..3)
  var rows = List.filled_by(3, i => [Text("{i}"), "4"].list())
  rows[line].insert(each(0..3), "{line}")
  pasted = separator.row(["time", "mA"]) + rows.map(row => separator.row(row)).join("")
  expect logs.read_current(pasted) fails _
}

// Times are in hours from the first reading. With no dates, a run can only be placed if it meets
// the log on just one day. An end can be told from a mistake if it's soon, or both are in the log.
test "a run in times of day is put on the day when it meets the log" {
  origin = each(0, 19 * 60, 23 * 60 + 30)
  log_length = each(2, 8, 14, 22)
  readings = [0, log_length / 2, log_length].map(at => "{time_of_day(origin + at * 60)},4")
  log = logs.read_current(readings.join("\n"))
  for from in -23..log_length {
    for to in max(from, 0) + 1..from + 24 {
      if from + 24 < log_length or to > 24 { continue }
      (start, end) = (time_of_day(origin + (from + 24) * 60), time_of_day(origin + to * 60))
      expected = examples.radio("a", from * 3_600_000, to * 3_600_000)
      expect logs.read_runs("task,start,duration_h\na,{start},{to - from}", log) == [expected]
      if to - from < 12 or (0 <= from and to <= log_length) {
        expect logs.read_runs("a,{start},{end}", log) == [expected]
      }
    }
  }
}

type Nanoamperes = Int where 0 <= it <= 10_000_000_000
type Burst = List<Nanoamperes> where 1 <= it.size <= 8

// Each burst is the rows of one second. The last two rows share the time that marks the end.
test "three or more rows with one time count equally, and of two the last counts" (
  bursts: List<Burst>,
  first: Burst,
) {
  (all, sign) = ([first] + bursts, each("", "-"))
  var pasted = "s,nA\n"
  for i, burst in all {
    for current in burst { pasted.add("{i},{sign}{current}\n") }
  }

  readings = logs.read_current("{pasted}{all.size},{sign}9000\n{all.size},0").trace.readings
  expect readings.size == all.size
  for i, burst in all {
    counted = if burst.size >= 3 { burst[..] } else { burst[burst.size - 1..] }
    error = readings[i].current * 1000 * counted.size - counted.sum()
    expect readings[i].span == examples.ms(i * 1000, (i + 1) * 1000)
    expect -500 * counted.size < error <= 500 * counted.size
  }
}
