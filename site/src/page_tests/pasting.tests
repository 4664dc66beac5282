// The dialog that takes the logs, and which of their columns are billed.
import test_tabs { BrowserTab, css, open_tab, role }
import ./helpers {
  bill_lines, open_example, open_logs, paste_logs, time_labels, usual_current, usual_task,
}

with test_tabs

test "the example opens in place of the generated night" {
  tab = open_example()
  expect not tab.is_visible(css("dialog")) and tab.texts(css("#nights")) == ["Your logs"]
  expect time_labels(tab) == ["00:00:00", "00:00:30", "00:01:00", "00:01:30"]
}

test "a mistake is shown by its field, and leaves the open night alone" {
  tab = open_logs("0,4\n60,4", "a,1,2\nb,9,3")
  expect tab.texts(role(:alert)) == ["Line 2: it ends before it starts."]
  expect tab.texts(css(".log:last-child [role=alert]")).size == 1
  tab.click("Cancel")
  expect tab.texts(css("#nights")) == ["A chatty messenger"]

  tab.click("Paste logs")
  expect tab.value("Task activity") == "a,1,2\nb,9,3" and not tab.is_visible("Fill in an example")
  tab.type("Task activity", "")
  tab.click("Analyze")
  expect tab.texts(css("#nights")) == ["Your logs"]
}

test "an empty form says what's missing" {
  tab = open_logs("", "")
  expect tab.texts(role(:alert)) == ["It needs at least two readings."]
}

test "a long file is summed up, and can be analyzed" {
  tab = open_tab("/")
  tab.add_file("night.csv", "text/csv", List.filled_by(30_001, i => "{i},4.25").join("\n").bytes)
  tab.click("Paste logs")
  tab.drop_files(css(".log:first-child"), ["night.csv"])
  expect tab.is_visible("30,001 lines, which is too many to show.")
  tab.click("Analyze")
  expect tab.value("to") == "08:20:00.000"
}

// The meter reads three times in the scan's second, at 204 mA on average.
test "a scan counts if its readings share one time, or if both corners of its step are logged" {
  tab = open_tab("/")
  for rows in ["20,304\n20,304\n20,4\n21,4", "20,4\n20,204\n21,204\n21,4"] {
    paste_logs(tab, "0,4\n{rows}\n120,4", "scan,20,21,no")
    expect bill_lines(tab) == ["scan | – | +294 h | 55.56", "133.33", "0.00", "188.89"]
  }
}

test "the dialog says that # begins a comment" {
  tab = open_tab("/")
  tab.click("Paste logs")
  expect tab.has_text(css("dialog"), "A line that begins with # is a comment.")
}

const with_voltage = "0,3.85,4\n20,3.80,204\n23,3.83,44\n33,3.85,4\n120,3.85,4"
const usual_bill: List<Text> = ["mail | 40% | +676 h | 277.78", "133.33", "0.00", "411.11"]

// The bill's lines, or else the reason for refusing the logs.
fn outcome(tab: BrowserTab, current: Str, tasks: Str = usual_task) -> List<Text> {
  paste_logs(tab, current, tasks)
  if not tab.is_visible(css("dialog")) { return bill_lines(tab) }
  reasons = tab.texts(role(:alert))
  tab.click("Cancel")
  reasons
}

const ask_for_names: List<Text> = ["Line 1: name the columns, as in time_s,current_mA."]

test "voltage isn't billed as current" {
  tab = open_tab("/")
  expect outcome(tab, "time_s,vbat,ibat\n{with_voltage}") == ask_for_names
  expect outcome(tab, "time_s,vbat,ibat_mA\n{with_voltage}") == usual_bill
}

test "a channel called A isn't taken for amperes" {
  tab = open_tab("/")
  expect outcome(tab, "Time (s),Ch A Voltage (V),Ch A I (mA)\n{with_voltage}") == usual_bill
}

test "the second of two columns is the current, unless it's volts or watts" {
  tab = open_tab("/")
  expect outcome(tab, "time_s,ibat\n{usual_current}") == usual_bill
  expect outcome(tab, "Time,Volts\n{usual_current}") == ask_for_names
  expect outcome(tab, "Time,Watts\n{usual_current}") == ask_for_names
}

test "headings may begin with #" {
  tab = open_tab("/")
  in_amperes = "# time_s,current_A\n0,0.004\n20,0.204\n23,0.044\n33,0.004\n120,0.004"
  expect outcome(tab, in_amperes) == usual_bill
  expect outcome(tab, in_amperes.replace(",", " ")) == usual_bill
}

test "a column of row numbers may be headed #" {
  tab = open_tab("/")
  expect outcome(tab, "#,time_s,current_mA\n1,0,4\n2,20,204\n3,23,44\n4,33,4\n5,120,4")
    == usual_bill
}

test "a task log's headings may begin with #" {
  tab = open_tab("/")
  tasks = "# task,start_ms,end_ms,radio\nmail,20000,23000,yes"
  expect outcome(tab, usual_current, tasks: tasks) == usual_bill
}

test "both logs may have headings after a #, with units and names of their own" {
  tab = open_tab("/")
  current = """
    # time_ms,vbat,ibat_uA
    0,3.85,-4000
    20000,3.80,-204000
    23000,3.83,-44000
    33000,3.85,-4000
    120000,3.85,-4000
    """
  expect outcome(tab, current, tasks: "# app,begin_s,dur_ms,lte / scan,20,3000,0")
    == ["scan | – | +221 h | 166.67", "133.33", "111.11", "411.11"]
}

test "any other line that begins with # is a comment" {
  tab = open_tab("/")
  expect outcome(tab, "# night 3, phone A\n{usual_current}") == usual_bill
  expect outcome(tab, "# Sampled every 100 ms\n{usual_current}") == usual_bill
  expect outcome(tab, usual_current, tasks: "#sync,20,23,yes\n{usual_task}") == usual_bill
}

test "a fourth column of yes and no is the radio's, under any heading that isn't recognized" {
  tab = open_tab("/")
  expect outcome(tab, usual_current, tasks: "task,start,end,cellular\nscan,20,23,no")
    == ["scan | – | +221 h | 166.67", "133.33", "111.11", "411.11"]
}

test "a fourth column that holds something else, or nothing, is ignored" {
  tab = open_tab("/")
  for tasks in ["task,start,end,pid\nscan,20,23,812", "task,start,end,notes\nscan,20,23,"] {
    expect outcome(tab, usual_current, tasks: tasks)
      == ["scan | 40% | +676 h | 277.78", "133.33", "0.00", "411.11"]
  }
}

test "a run's time on the processor isn't read as its start" {
  tab = open_tab("/")
  current = "0,4\n20,204\n23,4\n60,104\n62,4\n120,4"
  tasks = "task,started,ended,radio,cpu_time\nmail,20,23,no,0.4\nscan,60,62,no,0.2"
  expect outcome(tab, current, tasks: tasks)
    == ["mail | – | +331 h | 166.67", "scan | – | +69.4 h | 55.56", "133.33", "0.00", "355.56"]
}

test "a current isn't read as the time" {
  tab = open_tab("/")
  expect outcome(tab, "current_mA,t\n4,0\n44,20\n204,120") == ask_for_names
}
