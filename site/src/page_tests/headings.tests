// Which columns are billed, under headings that could mislead.
import test_tabs { BrowserTab, css, open_tab, role }
import ./helpers { bill_lines, paste_logs }

with test_tabs

const usual_current = "0,4\n20,204\n23,44\n33,4\n120,4"
const with_voltage = "0,3.85,4\n20,3.80,204\n23,3.83,44\n33,3.85,4\n120,3.85,4"
const usual_task = "mail,20,23,yes"
const usual_bill: List<Text> = ["mail | 40% | +676 h | 277.78", "133.33", "0.00", "411.11"]

// The bill's lines, or else the reason for refusing the logs.
fn outcome(tab: BrowserTab, current: Str, tasks: Str = usual_task) -> List<Text> {
  paste_logs(tab, current, tasks)
  if not tab.is_visible(css("dialog")) { return bill_lines(tab) }
  reasons = tab.texts(role(:alert))
  tab.click("Cancel")
  reasons
}

const ask_for_names: List<Text> = ["Line 1: name the columns, as in time_s,current_mA."]

test "voltage isn't billed as current" {
  tab = open_tab("/")
  expect outcome(tab, "time_s,vbat,ibat\n{with_voltage}") == ask_for_names
  expect outcome(tab, "time_s,vbat,ibat_mA\n{with_voltage}") == usual_bill
}

test "a channel called A isn't taken for amperes" {
  tab = open_tab("/")
  expect outcome(tab, "Time (s),Ch A Voltage (V),Ch A I (mA)\n{with_voltage}") == usual_bill
}

test "the second of two columns is the current, unless it's volts or watts" {
  tab = open_tab("/")
  expect outcome(tab, "time_s,ibat\n{usual_current}") == usual_bill
  expect outcome(tab, "Time,Volts\n{usual_current}") == ask_for_names
  expect outcome(tab, "Time,Watts\n{usual_current}") == ask_for_names
}

test "headings may begin with #" {
  tab = open_tab("/")
  in_amperes = "# time_s,current_A\n0,0.004\n20,0.204\n23,0.044\n33,0.004\n120,0.004"
  expect outcome(tab, in_amperes) == usual_bill
  expect outcome(tab, in_amperes.replace(",", " ")) == usual_bill
}

test "a column of row numbers may be headed #" {
  tab = open_tab("/")
  expect outcome(tab, "#,time_s,current_mA\n1,0,4\n2,20,204\n3,23,44\n4,33,4\n5,120,4")
    == usual_bill
}

test "a task log's headings may begin with #" {
  tab = open_tab("/")
  tasks = "# task,start_ms,end_ms,radio\nmail,20000,23000,yes"
  expect outcome(tab, usual_current, tasks: tasks) == usual_bill
}

test "any other line that begins with # is a comment" {
  tab = open_tab("/")
  expect outcome(tab, "# night 3, phone A\n{usual_current}") == usual_bill
  expect outcome(tab, "# Sampled every 100 ms\n{usual_current}") == usual_bill
  expect outcome(tab, usual_current, tasks: "#sync,20,23,yes\n{usual_task}") == usual_bill
}

test "a fourth column of yes and no is the radio's, under any heading that isn't recognized" {
  tab = open_tab("/")
  expect outcome(tab, usual_current, tasks: "task,start,end,cellular\nscan,20,23,no")
    == ["scan | – | +221 h | 166.67", "133.33", "111.11", "411.11"]
}

test "a fourth column that holds something else, or nothing, is ignored" {
  tab = open_tab("/")
  for tasks in ["task,start,end,pid\nscan,20,23,812", "task,start,end,notes\nscan,20,23,"] {
    expect outcome(tab, usual_current, tasks: tasks)
      == ["scan | 40% | +676 h | 277.78", "133.33", "0.00", "411.11"]
  }
}

test "a run's time on the processor isn't read as its start" {
  tab = open_tab("/")
  current = "0,4\n20,204\n23,4\n60,104\n62,4\n120,4"
  tasks = "task,started,ended,radio,cpu_time\nmail,20,23,no,0.4\nscan,60,62,no,0.2"
  expect outcome(tab, current, tasks: tasks)
    == ["mail | – | +331 h | 166.67", "scan | – | +69.4 h | 55.56", "133.33", "0.00", "355.56"]
}

test "a current isn't read as the time" {
  tab = open_tab("/")
  expect outcome(tab, "current_mA,t\n4,0\n44,20\n204,120") == ask_for_names
}
