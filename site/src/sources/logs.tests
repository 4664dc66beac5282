import ../rules/examples { local, ms, radio }
import ../rules/span { hour }
import ./writing { refusal }

test "the same readings are read from each common layout" {
  layouts: List<Text> = [
    "0,4\n1.5,90\n2,4",
    "# exported\r\ntime_s, current_mA\r\n100, 4\r\n\r\n101.5, 90\r\n102, 4\r\n",
    "Timestamp(ms),Current(µA),D0-D7\n0,4000,0\n1500,9e4,0\n2000,4000,0",
    "Time (s)\tVoltage (V)\tMain Current (A)\n0\t3.8\t0.004\n1.5\t3.8\t0.09\n2\t3.8\t0",
    "Zeit;Strom (mA)\n0;4,0\n1,5;90\n2;4",
    "1799430000   -4\n1799430001.5  -90\n1799430002 -4",
    "23:59:59,4\n00:00:00.500,90\n00:00:01,4",
    "0,7\n0,4\n1.5,90\n2,4",
  ]
  for pasted in layouts {
    expect read_current(pasted).trace == examples.trace_of([(1500, 4), (500, 90)])
  }
}

test "runs are put on the trace's clock, whatever their columns and units" {
  log = read_current("time_ms,mA\n100000,4\n160000,4")
  expected: List<Run> = [radio("a b", 1000, 2500), local("c", 7000, 7001)]
  expect read_runs("a b,101000,102500,yes\nc,107000,107000", log) == expected
  expect read_runs("radio,start_s,duration_ms,task\n1,101,1500,a b\n0,107,0,c", log) == expected
}

test "a separator in a task's name doesn't split it" {
  runs = read_runs("task,start,end\n\"a, b\",1,2\nc;d,3,4", read_current("0,4\n60,4"))
  expect runs.map(run => run.task) == ["a, b", "c;d"]
}

test "with no radio column, every run may leave a tail" {
  log = read_current("0,4\n60,4")
  expect read_runs("task,start,end\na,1,2", log) == [radio("a", 1000, 2000)]
  expect read_runs("a,1,2", log) == [radio("a", 1000, 2000)]
}

test "times of day carry on past midnight" {
  log = read_current("23:00,4\n03:00,4\n07:00,4")
  expect log.origin == 23 * hour and log.trace.end == 8 * hour
  expect read_runs("a,23:59:59,00:00:01\nb,06:00,06:01", log).map(run => run.span)
    == [ms(3_599_000, 3_601_000), ms(25_200_000, 25_260_000)]
}

test "a mistake in the current log is reported with its line" {
  expect refusal("") == "It needs at least two readings."
  expect refusal("time,mA\n0,4\n\n# note\n1,lots\n2,4") == "Line 5: “lots” isn't a current."
  expect refusal("0,4\n1,nan\n2,4") == "Line 2: “nan” isn't a current."
  expect refusal("0,4\n1\n2,4") == "Line 2: the current is missing."
  expect refusal("0,4\n2,4\n1,4") == "Line 3: the time goes backward."
  expect refusal("0,4\n1,-3\n2,4") == "Line 2: the current is negative. Was the phone charging?"
  expect refusal("0,45000\n1,4").starts_with("Line 1: that's over 10 A.")
  expect refusal("0,4\n28800000,4").starts_with("Line 2: that's over a week in.")
  expect refusal("5,4\n5,4") == "It needs to cover at least 10 ms."
  expect refusal("00:00,4\n10:00,4\n20:00,4\n06:00,4").starts_with("Times of day can cover 24")
}

test "a log may cover just a week, and reach just 10 A" {
  expect refusal("0,10000\n604800,4") == "accepted"
  expect refusal("0,10000\n604800.000001,4").starts_with("Line 2: that's over a week in.")
  expect refusal("0,10000.001\n604800,4").starts_with("Line 1: that's over 10 A.")
}

// The reading, in microamperes, of these milliamperes if they all have one time.
fn reading_of(currents: Str) -> Int {
  rows = currents.split(' ').list().map(current => "23:00:00,{current}\n")
  read_current("{rows.join("")}23:00:01,0").trace.readings[0].current
}

test reading_of {
  "4 4.001 4.001 4"      => 4001
  "-4 -4.001 -4.001 -4"  => 4001
  "4 4 4.001"            => 4000
  "4.0004 4.0004 4.0014" => 4001
  "4.0006 4.0006 4"      => 4000
  "0 0 9"                => 3000
  "10000 10000 10000"    => 10_000_000
}

// Each of these rows is just in range, once it's rounded.
expect reading_of("10000.0004999 10000.0004999 10000.0004999") == 10_000_000
expect reading_of("10000.0004999999 10000.0004999999 10000.0004999999") == 10_000_000
expect reading_of("-0.0004999 -0.0004999 -0.0004999") == 0

test "each row that shares a time is checked, even if their mean would pass" {
  expect refusal("0,4\n0,10001\n0,4\n1,4").starts_with("Line 2: that's over 10 A.")
  expect refusal("0,4\n0,-1\n0,4\n1,4")
    == "Line 2: the current is negative. Was the phone charging?"
  expect refusal("0,4\n1,4\n1,10001\n1,4").starts_with("Line 3: that's over 10 A.")
  expect refusal("0,4\n1,4\n1,4\n0,4\n2,4") == "Line 4: the time goes backward."
}

test "a mistake in the task log is reported with its line" {
  expect refusal("0,4\n9,4", tasks: "a,2,1") == "Line 1: it ends before it starts."
  expect refusal("0,4\n9,4", tasks: "a,1,2,maybe") == "Line 1: “maybe” isn't yes or no."
  expect refusal("0,4\n9,4", tasks: "a,1,2\n,1,2") == "Line 2: the task's name is missing."
  expect refusal("0,4\n9,4", tasks: "a,23:00,23:01") == "Line 1: “23:00” isn't a time such as 12.5."
}

test "any text is read or refused, and never panics" (current: Text, tasks: Text) {
  _ = refusal(current, tasks: tasks)
  _ = refusal("0,4\n9,4", tasks: tasks)
}

test "between semicolons, a comma is a decimal mark in a number and not in a name" {
  expect read_runs("task;start;end\na,b;1,5;2\na.b;3;4", read_current("0,4\n60,4"))
    == [radio("a,b", 1500, 2000), radio("a.b", 3000, 4000)]
}

test "between tabs, a blank first cell keeps its column" {
  pasted = "id\ttask\tstart\tend\tpid\n1\ta\t1\t2\t50\n\tb\t3\t4\t51"
  expect read_runs(pasted, read_current("0,4\n60,4"))
    == [radio("a", 1000, 2000), radio("b", 3000, 4000)]
}

test "a run may last over twelve hours of a log that's in times of day" {
  log = "19:00,4\n01:00,4\n08:00,4"
  expect read_runs("lock,19:05,08:00", read_current(log)) == [radio("lock", 300_000, 46_800_000)]
  expect refusal(log, tasks: "a,23:10,23:05") == "Line 1: it ends before it starts."
}

test "a run that began long before such a log still reaches into it" {
  log = read_current("23:00,4\n07:00,4")
  pasted = each("lock,14:00,01:00", "task,start,duration_h\nlock,14:00,11")
  expect read_runs(pasted, log) == [radio("lock", -32_400_000, 7_200_000)]
}

test "a negative log in microamperes is asked for its unit, and isn't said to be charging" {
  expect refusal("0,-4000\n20,-90000\n60,-4000")
    == "Line 2: that's over 10 A. Name the unit in a heading, such as current_uA."
}

test "a log is accepted or refused alike with either sign" (currents: List<u16>) {
  logs = ["", "-"].map(sign => List.filled_by(currents.size, i => "{i},{sign}{currents[i]}"))
  expect refusal(logs[1].join("\n")) == refusal(logs[0].join("\n"))
}
