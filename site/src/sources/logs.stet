// Reads a pasted current log and task log.
import ../rules/activity { Run }
import ../rules/span { Span, day, millisecond, second }
import ../rules/timing { Timing, on_nearest_day }
import ../rules/trace { Current, Trace, highest_current, longest_trace }
import ./columns
import ./recording { Recording }
import ./sheet { Problem, Row }

// `origin` is the log's own time for the first reading, and `unit` is microseconds in its unit.
pub data CurrentLog { trace: Trace, origin: Int, timing: Timing, unit: F64 }

// A reading as it's written, before the log's origin and sign are known.
data Sample { line: Int, time: Int, microamperes: F64 }

fn Sample.current(self) -> Int { nearest(@microamperes) }

fn nearest(number: F64) -> Int { number.round().to_int() else panic("a quantity fits an Int") }

// Reads rows of a time and a current. The last row only marks the end of the one before it.
pub fn read_current(pasted: Str) -> CurrentLog {
  (header, rows) = columns.split_current_log(pasted)
  if rows.size < 2 { fail Problem { message: "It needs at least two readings." } }
  (time_column, current_column) = columns.of_current_log(header)
  unit = header.heading(time_column).time_unit() else F64(second)
  current_unit = header.heading(current_column).current_unit() else 1e3
  timing: Timing = if rows[0].cell(time_column, "time").has(':') { :of_day } else { :plain }

  var samples = List<Sample>()
  for row in rows {
    time = read_time(row, time_column, unit, timing, samples.last()?.time else (day / 2))
    microamperes = sheet.quantity(row.number_cell(current_column, "current"), current_unit)
      else fail row.refusal(current_column, "a current")
    samples.push(Sample { line: row.line, time, microamperes })
  }

  trace = trace_of(samples)
  if timing == :of_day and trace.end > day {
    fail Problem { message: "Times of day can cover 24 hours at most. Use seconds for more." }
  }

  CurrentLog { trace, origin: samples[0].time, timing, unit }
}

fn trace_of(samples: [Sample]) -> Trace {
  // Android's fuel gauge counts what leaves the battery as negative.
  sign = if samples.all(sample => sample.current() <= 0) { -1 } else { 1 }
  var trace = Trace(), first_at_time = 0
  for i in 1..samples.size {
    (held, next) = (samples[i - 1], samples[i])
    current = Current.of(sign * held.current()) else fail out_of_range(held, sign)
    until = next.time - samples[0].time
    if until < trace.end {
      fail Problem { message: "Line {next.line}: the time goes backward." }
    }

    if until > longest_trace {
      fail Problem { message: "Line {next.line}: that's over a week in. Check the time's unit." }
    }

    if until == trace.end { continue }

    // Just two rows with one time may be the corners of a step, so then the last counts.
    together = samples[first_at_time..i]
    trace.extend(until, if together.size < 3 { current } else { mean_of(together, sign) })
    first_at_time = i
  }

  if trace.end < 10 * millisecond {
    fail Problem { message: "It needs to cover at least 10 ms." }
  }

  trace
}

// The samples have been checked. They're added up in picoamperes, so that a half is exact and the
// fractions of a microampere count. That can round one that's just in range up past the limit.
fn mean_of(samples: [Sample], sign: Int) -> Current {
  var total: i128 = 0
  for sample in samples { total += sign * nearest(sample.microamperes * 1e6) }
  picoamperes = Int(total / samples.size)
  min((picoamperes + 500_000) / 1_000_000, highest_current)
}

fn out_of_range(sample: Sample, sign: Int) -> Problem {
  reason = if sign * sample.current() < 0 {
    "the current is negative. Was the phone charging?"
  } else {
    "that's over 10 A. Name the unit in a heading, such as current_uA."
  }

  Problem { message: "Line {sample.line}: {reason}" }
}

// Reads the task log that goes with a current log, to make a whole night.
pub fn read_recording(pasted: Str, take log: CurrentLog) -> Recording {
  runs = read_runs(pasted, log)
  Recording { trace: log.trace, runs, origin: log.origin, timing: log.timing }
}

// Reads rows of a task, a start, an end and whether it used the radio. Its times are on the current
// log's clock, and in the same unit unless their headings name another.
pub fn read_runs(pasted: Str, log: CurrentLog) -> List<Run> {
  (header, rows) = columns.split_task_log(pasted)
  layout = columns.of_task_log(header, rows)
  start_unit = header.heading(layout.start).time_unit() else log.unit
  end_unit = header.heading(layout.end).time_unit() else start_unit

  rows.map(row => {
    task = row.cell(layout.task, "task's name")
    from = read_time(row, layout.start, start_unit, log.timing, log.origin + log.trace.end / 2)
    to = if layout.is_length {
      from + read_duration(row, layout.end, end_unit)
    } else {
      log.end_of_run(from, read_time(row, layout.end, end_unit, log.timing, from))
    }

    if to < from { fail row.problem("it ends before it starts.") }

    // An event that's logged with no length still has to overlap its wake-up.
    logged = Span { from, to: if to == from { from + millisecond } else { to } }
    span = log.timing.place(logged.shifted(-log.origin), log.trace.end)
    Run { task, span, uses_radio: read_radio(row, layout.radio) }
  })
}

// A time of day that seems to be before a run's start is the next day's, if the log covers both.
fn CurrentLog.end_of_run(self, from: Int, end: Int) -> Int {
  is_next_day =
    @timing == :of_day and end < from and @origin <= from and end + day <= @origin + @trace.end
  if is_next_day { end + day } else { end }
}

// With no such column, any task may have used the radio. A blank in one means that it didn't.
fn read_radio(row: Row, column: Int?) -> Bool {
  at = column else return true
  sheet.yes_or_no(row.cells.get(at) else "") else fail row.refusal(at, "yes or no")
}

// A time of day is taken to be on the day that's closest to `near`. A plain time is the duration
// since the log's own zero.
fn read_time(row: Row, column: Int, unit: F64, timing: Timing, near: Int) -> Int {
  if timing == :plain { return read_duration(row, column, unit) }
  time = sheet.clock_time(row.number_cell(column, "time"))
    else fail row.refusal(column, "a time of day such as 23:41:07.250")
  on_nearest_day(time, near)
}

fn read_duration(row: Row, column: Int, unit: F64) -> Int {
  sheet.scaled(row.number_cell(column, "time"), unit)
    else fail row.refusal(column, "a time such as 12.5")
}
