// Headings: which line has them, how they may be spelled, and which columns are read under them.
import random
import ../rules/examples { local, radio }
import ./logs
import ./writing { Separator, refusal }

// The first reading in microamperes, or none if the log is refused. The column at position `i`
// holds `i` and then `i + 60`, so any of them could pass for a time or a current.
fn reading_under(headings: [Text]) -> Int? {
  rows = [0, 60].map(added => List.filled_by(headings.size, i => "{i + added}").join(","))
  log = logs.read_current("{headings.join(",")}\n{rows.join("\n")}") catch problem {
    expect problem.message == "Line 1: name the columns, as in time_s,current_mA."
    return none
  }

  log.trace.readings[0].current
}

const channels: List<Text> = ["", "Main", "Ch A", "Channel A", "A", "A0", "Amp", "Ua", "MA", "3V3"]

const volts_and_watts: List<Text> = [
  "Voltage", "Voltage (V)", "Volts", "volt", "(V)", "mV", "uV", "millivolts", "voltageV",
  "Power", "Power (mW)", "Watts", "(W)", "[µW]", "nW", "milliwatts", "wattage",
]

test "volts and watts are never read as the current, whatever their channel is called" {
  for channel in channels {
    for quantity in volts_and_watts {
      for spaced in ["{channel} {quantity}".trim(), "{quantity} {channel}".trim()] {
        // These end in a unit of current, as "Power (mA)" does.
        if spaced.ends_with("Ua") or spaced.ends_with("MA") { continue }
        for heading in [Text(spaced), spaced.replace(" ", "_").lower_ascii()] {
          expect reading_under(["time", heading]) is none
          expect reading_under(["time", heading, "ibat"]) is none
          expect reading_under(["time", heading, "{channel} I (mA)"]) == 2000
          expect reading_under(["sample", heading, "time", "Current"]) == 3000
        }
      }
    }
  }
}

test "a heading that names the current may name its supply too" {
  in_milliamperes: List<Text> = [
    "Current (mA) at 3.8 V",
    "mA at 3.8V",
    "I_3V3_mA",
    "mA_3v3",
    "Power (mA)",
    "current_mA_main_power",
  ]
  in_amperes: List<Text> = ["Current (A) at 3.8 V", "Power rail I (A)", "3V3 (A)", "5 volt amps"]
  expect reading_under(["time", "vbat", each(in_milliamperes)]) == 2000
  expect reading_under(["time", "vbat", each(in_amperes)]) == 2_000_000
}

table Unknown | heading: Str {
  rail        | "vbat"
  sensor      | "ibat"
  letter      | "I"
  channel     | "Ch A"
  on_channel  | "channel_a_vbat"
}

test "of three or more columns, the current is never guessed" (
  first: Unknown,
  second: Unknown,
  more: List<Unknown>,
  place: u8,
) {
  var headings = ([first, second] + more).map(it => Text(it.heading))
  headings.insert(0, each("time_s", "t"))
  expect reading_under(headings) is none

  at = 1 + Int(place) % headings.size
  headings.insert(at, each("current", "ibat_mA", "Ch A (mA)"))
  expect reading_under(headings) == at * 1000
}

// A separator at the end of the line doesn't make another heading.
expect reading_under(["time_s", "ibat", ""]) == 1000
expect reading_under(["time_s", "", "ibat"]) is none
expect reading_under(["time_s", "vbat", "Ch A (A)"]) == 2_000_000

table Cell | text: Str | uses_radio: Bool? {
  yes      | "yes"     | true
  one      | "1"       | true
  no       | "No"      | false
  zero     | "0"       | false
  blank    | ""        | false
  number   | "812"     | none
  word     | "maybe"   | none
}

// Whether each run used the radio, if these cells are in the fourth column and "no" is in a fifth.
fn radio_under(fourth: Str, fifth: Str, cells: [Cell]) -> List<Bool> {
  rows = cells.map(cell => "a,1,2,{cell.text},no\n").join("")
  logs.read_runs("task,start,end,{fourth},{fifth}\n{rows}", logs.read_current("0,4\n60,4"))
    .map(run => run.uses_radio)
}

test "an unrecognized fourth column is the radio's, if it holds answers and nothing else" (
  cells: List<Cell>,
) {
  heading = each("cellular", "lte", "uses_data", "pid", "")
  answers = cells.filter_map(cell => cell.uses_radio)
  is_radio = answers.size == cells.size and cells.any(cell => cell != :blank)
  expect radio_under(heading, "notes", cells)
    == if is_radio { answers } else { cells.map(_ => true) }
  expect radio_under(heading, "modem", cells) == cells.map(_ => false)
}

test "a fourth column isn't the radio's if its heading names something else" (cells: List<Cell>) {
  heading =
    each("duration", "stop", "begin", "to", "from", "cpu_time", "wait_ms", "app", "mA", "power")
  expect radio_under(heading, "notes", cells) == cells.map(_ => true)
}

// What a heading says that its column is. One that's `unknown` may be read as anything.
type Meant = unknown | time | current | task | start | end | length | radio | other

table MeterHeading | text: Str | meaning: Meant {
  letter           | "a"       | :unknown
  word             | "value"   | :unknown
  time             | "time"    | :time
  elapsed          | "t_s"     | :time
  current          | "current" | :current
  amperes          | "I (A)"   | :current
  voltage          | "Voltage" | :other
  heat             | "temp_C"  | :other
}

test "no column of a current log is read as one thing when its heading names another" {
  var headings: List<MeterHeading> = [each(MeterHeading.all), each(MeterHeading.all)]
  if each(false, true) { headings.push(each(MeterHeading.all)) }
  rows = [0, 60].map(added => List.filled_by(headings.size, i => "{i + added}").join(","))
  pasted = "{headings.map(it => it.text).join(",")}\n{rows.join("\n")}"
  log = logs.read_current(pasted) catch _ { return }
  reading = log.trace.readings[0].current
  expect headings[log.origin / 1_000_000].meaning is :time | :unknown
  unit = if reading >= 1_000_000 { 1_000_000 } else { 1000 }
  expect headings[reading / unit].meaning is :current | :unknown
}

table TaskHeading | text: Str  | meaning: Meant {
  letter          | "a"        | :unknown
  task            | "task"     | :task
  app             | "app"      | :task
  start           | "start"    | :start
  begin           | "begin"    | :start
  time            | "time"     | :time
  end             | "end"      | :end
  stop            | "stop"     | :end
  duration        | "duration" | :length
  cpu             | "cpu_time" | :other
  charge          | "mAh"      | :other
}

// The column at position `i` holds a 2 and `i` zeros, so a start plus a length is in no column.
test "no column of a task log is read as one thing when its heading names another" {
  log = logs.read_current("0,4\n60,4")
  var accepted = 0
  for number in 0..TaskHeading.all.size.pow(4) {
    count = TaskHeading.all.size
    headings = List.filled_by(4, i => TaskHeading.all[number / count.pow(i) % count])
    pasted = "{headings.map(it => it.text).join(",")}\n2,20,200,2000"
    run = (logs.read_runs(pasted, log) catch _ { continue })[0]
    (from, to) = (run.span.from / 1_000_000, run.span.to / 1_000_000)
    expect meaning_of(run.task, headings) is :task | :unknown
    expect meaning_of("{from}", headings) is :start | :time | :unknown
    if "{to}".bytes.count(digit => digit != '0') == 1 {
      expect meaning_of("{to}", headings) is :end | :time | :unknown
    } else {
      expect meaning_of("{to - from}", headings) == :length
    }

    accepted += 1
  }

  expect accepted > 1000
}

fn meaning_of(cell: Str, headings: [TaskHeading]) -> Meant { headings[cell.size - 1].meaning }

test "columns under headings that aren't recognized are still taken by their position" {
  expect reading_under([each("a", "t", "Zeit"), each("b", "ibat")]) == 1000
  pasted =
    "{each("a,b,c", "who,t0,t1", "job(s),start_time,finish_time", "task,wall_time,end")}\n7,2,5"
  expect logs.read_runs(pasted, logs.read_current("0,4\n60,4")) == [radio("7", 2000, 5000)]
}

expect reading_under(["time", "ibat_min"]) == 1000
expect reading_under(["Energy (W s)", "mA"]) is none

// A title says nothing of the columns, even if a spreadsheet puts a comma after it.
expect reading_under(["Current and voltage test", ""]) == 1000

test "between spaces, a unit in brackets belongs to the heading before it" {
  pasted = "Time (ms)  Current (uA)  Voltage (V)\n0 4000 3.8\n1500 90000 3.8\n2000 4000 3.8"
  expect logs.read_current(pasted).trace == examples.trace_of([(1500, 4), (500, 90)])
}

test "a log whose cells don't line up with its headings is refused" {
  expect refusal("time,mA\n0,4\n20,1,200\n60,4") == "Line 3: it has more cells than headings."
  expect refusal("  time  mA\n0  0  4\n1  20  90") == "Line 2: it has more cells than headings."
  expect refusal("Time Main Current Voltage\n0 4 3.8\n20 90 3.8")
    == "Line 1: it has more headings than columns. Write each as one word, such as time_ms."
}

test "a mistake on the first line isn't taken for headings" {
  expect refusal("NaN,4\n20,90\n60,4") == "Line 1: “NaN” isn't a time such as 12.5."
  expect refusal("0,4\n60,4", tasks: "mail sync 20 23\nb 30 40")
    == "Line 1: “sync” isn't a time such as 12.5."
}

test "headings may be blank or numbers, and a title may stand in for them" {
  layouts: List<Text> = [
    ",time_s,current_mA\n0,0,4\n1,1.5,90\n2,2,4",
    "time,current,0,1\n0,4,0,0\n1.5,90,1,0\n2,4,0,0",
    "Night 3\n0,4\n1.5,90\n2,4",
    "time,mA\n0,4,\n1.5,90,\n2,4,",
    "time,mA,note\n0,4\n1.5,90\n2,4",
  ]
  expect logs.read_current(each(layouts)).trace == examples.trace_of([(1500, 4), (500, 90)])
}

test "a current log's headings are understood in other common spellings" {
  layouts: List<Text> = [
    "timeMs,currentUa\n0,4000\n1500,9000\n2000,4000",
    "time_msec,current_microamperes\n0,4000\n1500,9000\n2000,4000",
    "sample,millis,mA\n0,0,4\n1,1500,9\n2,2000,4",
    "t,mA,min,max\n0,4,3,5\n1.5,9,8,10\n2,4,3,5",
    "current_time,mA\n0,4\n1.5,9\n2,4",
    "time,Current (mA) channel A\n0,4\n1.5,9\n2,4",
  ]
  expect logs.read_current(each(layouts)).trace == examples.trace_of([(1500, 4), (500, 9)])
}

test "a task log's headings are understood in other common spellings" {
  layouts: List<Text> = [
    "taskName,startTime,durationMs,usesRadio\na,2,3000,no",
    "task,start,duration,radio,timeToReply,sent_to\na,2,3,no,9,9",
    "time_to,from_s,radio,task\n5,2,no,a",
    "name,ts,dur,radio\na,2,3,no",
    "task,start,elapsed,radio\na,2,3,no",
    "host_name,task,start,end,network_bytes,radio\npixel,a,2,5,1,no",
  ]
  expect logs.read_runs(each(layouts), logs.read_current("0,4\n60,4")) == [local("a", 2000, 5000)]
}

test "a column isn't read as one thing if its heading names another" {
  expect refusal("Time (s),{each("Power (mW)", "Voltage (V)", "mAh")}\n0,4\n60,4")
    == "Line 1: name the columns, as in time_s,current_mA."
  expect refusal("0,4\n60,4", tasks: each("start,end,wakelock\n2,5,a", "task,end,duration\na,5,3"))
    == "Line 1: name the columns, as in task,start,end,radio."
}

type Spelling = snake | camel | pascal | shouted | spaced

fn Spelling.heading(self, words: Str) -> Text {
  parts = words.split(' ').list()
  capitalized = parts.map(part => part.first_bytes(1).upper_ascii() + part[1..])
  match self {
    :snake => parts.join("_")
    :camel => parts[0] + capitalized[1..].join("")
    :pascal => capitalized.join("")
    :shouted => parts.join("_").upper_ascii()
    :spaced => capitalized.join(" ")
  }
}

// Each column is a heading and its cells. They're shuffled by the seed.
fn Spelling.log(self, take columns: List<(Text, List<Text>)>, seed: Int) -> Text {
  var rng = random.new(seed)
  rng.shuffle(edit columns)
  rows = List.filled_by(columns[0].1.size, i => columns.map(it => it.1[i]).join(","))
  "{columns.map(it => @heading(it.0)).join(",")}\n{rows.join("\n")}"
}

test "readings are the same however their headings are spelled and ordered" (
  spelling: Spelling,
  seed: u8,
) {
  time = "{each("time", "current time", "elapsed")} {each("ms", "msec", "millis", "millisecond")}"
  current = "{each("current", "battery")} {each("ua", "microamp", "microamperes")}"
  pasted =
    spelling.log([(time, ["0", "1500"]), (current, ["4000", "0"]), ("sample", ["1", "2"])], seed)
  expect logs.read_current(pasted).trace == examples.trace_of([(1500, 4)])
}

test "a run is the same however its headings are spelled and ordered, and needs all three" (
  spelling: Spelling,
  seed: u8,
) {
  log = logs.read_current("0,4\n60,4")
  var columns: List<(Text, List<Text>)> = [
    (each("task", "app name"), ["1"]),
    ("start time ms", ["1"]),
    ("{each("duration", "dur", "elapsed")} ms", ["1"]),
    ("uses radio", ["0"]),
  ]
  expect logs.read_runs(spelling.log(columns, seed), log) == [examples.local("1", 1, 2)]
  _ = columns.remove(each(0..3))
  expect logs.read_runs(spelling.log(columns, seed), log) fails _
}

table Mark | text: Str {
  bare     | "#"
  spaced   | "# "
  doubled  | "## "
  tabbed   | "#\t"
  indented | "  # "
}

// Neither log would be read alike by position, or in the usual units.
const current_headings: List<Text> = ["Current (A)", "time_ms"]
const current_rows: List<List<Text>> = [["0.004", "0"], ["0.09", "1500"], ["0", "2000"]]
const task_headings: List<Text> = ["start_s", "duration_ms", "task"]
const task_rows: List<List<Text>> = [["1", "500", "a"], ["1.5", "100", "b"]]

fn expect_usual_logs(current: Str, tasks: Str) {
  log = logs.read_current(current)
  expect log.trace == examples.trace_of([(1500, 4), (500, 90)])
  expect logs.read_runs(tasks, log)
    == [examples.radio("a", 1000, 1500), examples.radio("b", 1500, 1600)]
}

// A program that's given its headings as one string may not separate them as it does the rows.
test "headings mean the same after a #, whatever other comments there are" (
  mark: Mark,
  in_headings: Separator,
  in_rows: Separator,
) {
  (before, after) = each(("", ""), ("# time,current\n\n# task,start,end\n", "\n"))
  current =
    "{before}{mark.text}{in_headings.row(current_headings)}{after}{in_rows.rows(current_rows)}"
  tasks = "{before}{mark.text}{in_headings.row(task_headings)}{after}{in_rows.rows(task_rows)}"
  expect_usual_logs(current, tasks)
  expect_usual_logs("Night\n{current}# time,current", "{tasks}# task,start,end")
}

fn with_row_numbers(separator: Separator, headings: List<Text>, rows: [List<Text>]) -> Text {
  numbered = List.filled_by(rows.size, i => [Text("{i + 1}")] + rows[i])
  separator.row(["#"] + headings) + separator.rows(numbered)
}

test "a # may be the heading of the rows' numbers" (separator: Separator) {
  expect_usual_logs(
    with_row_numbers(separator, current_headings, current_rows),
    with_row_numbers(separator, task_headings, task_rows),
  )
}

test "a # line changes nothing in a log that has headings of its own" (separator: Separator) {
  expect_usual_logs(
    "# {separator.row(["time_s", "current_uA"])}{separator.rows([current_headings] + current_rows)}",
    "# {separator.row(["task", "start", "end"])}{separator.rows([task_headings] + task_rows)}",
  )
}

test "a # line that doesn't have the headings of these rows changes nothing" (
  separator: Separator,
) {
  rows = separator.rows([["0", "4", "3.8"], ["1.5", "90", "3.8"], ["2", "4", "3.8"]])
  comments: List<List<Text>> = [
    ["time_ms", "current_A"],
    ["time_ms", "current_A", "voltage", "note"],
    ["time_ms", "vbat", "ibat"],
    ["t", "current_A", "voltage"],
    ["current_time_ms", "b", "c"],
    ["every 100 ms", "4 mA", "quiet"],
    ["time_ms", "phone A", "quiet"],
  ]
  expect logs.read_current("# {separator.row(each(comments))}{rows}") == logs.read_current(rows)
  expect logs.read_current("# time_ms,current_A,V\n# night 3\n{rows}") == logs.read_current(rows)

  log = logs.read_current(rows)
  tasks = separator.rows([["a", "1", "2", "no"], ["b", "3", "4", "yes"]])
  task_comments: List<List<Text>> = [
    ["task", "start_ms", "end_ms"],
    ["task", "a_ms", "b_ms", "radio"],
    ["who", "start_ms", "end_ms", "radio"],
    ["sync", "1", "2", "yes"],
  ]
  for comment in task_comments {
    expect logs.read_runs("# {separator.row(comment)}{tasks}", log) == logs.read_runs(tasks, log)
  }
}

test "a sentence above rows with commas isn't headings, and nor is a line with a stray quote" {
  rows = "0,4,3.8\n1.5,90,3.8\n2,4,3.8"
  comment = each("time and current", "\"time_ms,current_A,voltage")
  expect logs.read_current("# {comment}\n{rows}") == logs.read_current(rows)
}

test "a # heads one column at most, and only before a separator" {
  rows = "0,4,3.8,20\n1,90,3.8,20\n2,4,3.8,20"
  comment = each("#,time_ms,current_A", "# time_ms,current_A,voltage")
  expect logs.read_current("{comment}\n{rows}") == logs.read_current(rows)
}

test "a row that's too wide for headings after a # is refused, as it is for any others" {
  expect logs.read_current("\n# time_s,current_A\n0,0.004\n1,0,2\n2,0") fails sheet.Problem {
    message: "Line 4: it has more cells than headings.",
  }

  expect logs.read_current("\n# time_s,current_V\n0,4\n2,0") fails sheet.Problem {
    message: "Line 2: name the columns, as in time_s,current_mA.",
  }
}
