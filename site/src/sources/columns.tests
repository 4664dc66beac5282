// Each column here holds a number of its own, so what's read shows which column it came from.
import ../rules/examples { radio }
import ./logs

// The first reading in microamperes, or none if the log is refused. The column at position `i`
// holds `i` and then `i + 60`, so any of them could pass for a time or a current.
fn reading_under(headings: [Text]) -> Int? {
  rows = [0, 60].map(added => List.filled_by(headings.size, i => "{i + added}").join(","))
  log = logs.read_current("{headings.join(",")}\n{rows.join("\n")}") catch problem {
    expect problem.message == "Line 1: name the columns, as in time_s,current_mA."
    return none
  }

  log.trace.readings[0].current
}

const channels: List<Text> = ["", "Main", "Ch A", "Channel A", "A", "A0", "Amp", "Ua", "MA", "3V3"]

const volts_and_watts: List<Text> = [
  "Voltage", "Voltage (V)", "Volts", "volt", "(V)", "mV", "uV", "millivolts", "voltageV",
  "Power", "Power (mW)", "Watts", "(W)", "[µW]", "nW", "milliwatts", "wattage",
]

test "volts and watts are never read as the current, whatever their channel is called" {
  for channel in channels {
    for quantity in volts_and_watts {
      for spaced in ["{channel} {quantity}".trim(), "{quantity} {channel}".trim()] {
        // These end in a unit of current, as "Power (mA)" does.
        if spaced.ends_with("Ua") or spaced.ends_with("MA") { continue }
        for heading in [Text(spaced), spaced.replace(" ", "_").lower_ascii()] {
          expect reading_under(["time", heading]) is none
          expect reading_under(["time", heading, "ibat"]) is none
          expect reading_under(["time", heading, "{channel} I (mA)"]) == 2000
          expect reading_under(["sample", heading, "time", "Current"]) == 3000
        }
      }
    }
  }
}

test "a heading that names the current may name its supply too" {
  in_milliamperes: List<Text> = [
    "Current (mA) at 3.8 V",
    "mA at 3.8V",
    "I_3V3_mA",
    "mA_3v3",
    "Power (mA)",
    "current_mA_main_power",
  ]
  in_amperes: List<Text> = ["Current (A) at 3.8 V", "Power rail I (A)", "3V3 (A)", "5 volt amps"]
  expect reading_under(["time", "vbat", each(in_milliamperes)]) == 2000
  expect reading_under(["time", "vbat", each(in_amperes)]) == 2_000_000
}

table Unknown | heading: Str {
  rail        | "vbat"
  sensor      | "ibat"
  letter      | "I"
  channel     | "Ch A"
  on_channel  | "channel_a_vbat"
}

test "of three or more columns, the current is never guessed" (
  first: Unknown,
  second: Unknown,
  more: List<Unknown>,
  place: u8,
) {
  var headings = ([first, second] + more).map(it => Text(it.heading))
  headings.insert(0, each("time_s", "t"))
  expect reading_under(headings) is none

  at = 1 + Int(place) % headings.size
  headings.insert(at, each("current", "ibat_mA", "Ch A (mA)"))
  expect reading_under(headings) == at * 1000
}

// A separator at the end of the line doesn't make another heading.
expect reading_under(["time_s", "ibat", ""]) == 1000
expect reading_under(["time_s", "", "ibat"]) is none
expect reading_under(["time_s", "vbat", "Ch A (A)"]) == 2_000_000

table Cell | text: Str | uses_radio: Bool? {
  yes      | "yes"     | true
  one      | "1"       | true
  no       | "No"      | false
  zero     | "0"       | false
  blank    | ""        | false
  number   | "812"     | none
  word     | "maybe"   | none
}

// Whether each run used the radio, if these cells are in the fourth column and "no" is in a fifth.
fn radio_under(fourth: Str, fifth: Str, cells: [Cell]) -> List<Bool> {
  rows = cells.map(cell => "a,1,2,{cell.text},no\n").join("")
  logs.read_runs("task,start,end,{fourth},{fifth}\n{rows}", logs.read_current("0,4\n60,4"))
    .map(run => run.uses_radio)
}

test "an unrecognized fourth column is the radio's, if it holds answers and nothing else" (
  cells: List<Cell>,
) {
  heading = each("cellular", "lte", "uses_data", "pid", "")
  answers = cells.filter_map(cell => cell.uses_radio)
  is_radio = answers.size == cells.size and cells.any(cell => cell != :blank)
  expect radio_under(heading, "notes", cells)
    == if is_radio { answers } else { cells.map(_ => true) }
  expect radio_under(heading, "modem", cells) == cells.map(_ => false)
}

test "a fourth column isn't the radio's if its heading names something else" (cells: List<Cell>) {
  heading =
    each("duration", "stop", "begin", "to", "from", "cpu_time", "wait_ms", "app", "mA", "power")
  expect radio_under(heading, "notes", cells) == cells.map(_ => true)
}

// What a heading says that its column is. One that's `unknown` may be read as anything.
type Meant = unknown | time | current | task | start | end | length | radio | other

table MeterHeading | text: Str | meaning: Meant {
  letter           | "a"       | :unknown
  word             | "value"   | :unknown
  time             | "time"    | :time
  elapsed          | "t_s"     | :time
  current          | "current" | :current
  amperes          | "I (A)"   | :current
  voltage          | "Voltage" | :other
  heat             | "temp_C"  | :other
}

test "no column of a current log is read as one thing when its heading names another" {
  var headings: List<MeterHeading> = [each(MeterHeading.all), each(MeterHeading.all)]
  if each(false, true) { headings.push(each(MeterHeading.all)) }
  rows = [0, 60].map(added => List.filled_by(headings.size, i => "{i + added}").join(","))
  pasted = "{headings.map(it => it.text).join(",")}\n{rows.join("\n")}"
  log = logs.read_current(pasted) catch _ { return }
  reading = log.trace.readings[0].current
  expect headings[log.origin / 1_000_000].meaning is :time | :unknown
  unit = if reading >= 1_000_000 { 1_000_000 } else { 1000 }
  expect headings[reading / unit].meaning is :current | :unknown
}

table TaskHeading | text: Str  | meaning: Meant {
  letter          | "a"        | :unknown
  task            | "task"     | :task
  app             | "app"      | :task
  start           | "start"    | :start
  begin           | "begin"    | :start
  time            | "time"     | :time
  end             | "end"      | :end
  stop            | "stop"     | :end
  duration        | "duration" | :length
  cpu             | "cpu_time" | :other
  charge          | "mAh"      | :other
}

// The column at position `i` holds a 2 and `i` zeros, so a start plus a length is in no column.
test "no column of a task log is read as one thing when its heading names another" {
  log = logs.read_current("0,4\n60,4")
  var accepted = 0
  for number in 0..TaskHeading.all.size.pow(4) {
    count = TaskHeading.all.size
    headings = List.filled_by(4, i => TaskHeading.all[number / count.pow(i) % count])
    pasted = "{headings.map(it => it.text).join(",")}\n2,20,200,2000"
    run = (logs.read_runs(pasted, log) catch _ { continue })[0]
    (from, to) = (run.span.from / 1_000_000, run.span.to / 1_000_000)
    expect meaning_of(run.task, headings) is :task | :unknown
    expect meaning_of("{from}", headings) is :start | :time | :unknown
    if "{to}".bytes.count(digit => digit != '0') == 1 {
      expect meaning_of("{to}", headings) is :end | :time | :unknown
    } else {
      expect meaning_of("{to - from}", headings) == :length
    }

    accepted += 1
  }

  expect accepted > 1000
}

fn meaning_of(cell: Str, headings: [TaskHeading]) -> Meant { headings[cell.size - 1].meaning }

test "columns under headings that aren't recognized are still taken by their position" {
  expect reading_under([each("a", "t", "Zeit"), each("b", "ibat")]) == 1000
  pasted =
    "{each("a,b,c", "who,t0,t1", "job(s),start_time,finish_time", "task,wall_time,end")}\n7,2,5"
  expect logs.read_runs(pasted, logs.read_current("0,4\n60,4")) == [radio("7", 2000, 5000)]
}

expect reading_under(["time", "ibat_min"]) == 1000
expect reading_under(["Energy (W s)", "mA"]) is none

// A title says nothing of the columns, even if a spreadsheet puts a comma after it.
expect reading_under(["Current and voltage test", ""]) == 1000
