// Which columns are billed, under headings that could mislead.
import test_tabs { css, open_tab, role }
import ./steps { bill_lines, paste_logs }

with test_tabs

const usual_current = "0,4\n20,204\n23,44\n33,4\n120,4"
const with_voltage = "0,3.85,4\n20,3.80,204\n23,3.83,44\n33,3.85,4\n120,3.85,4"
const usual_task = "mail,20,23,yes"
const usual_bill: List<Text> = ["mail | 40% | +676 h | 277.78", "133.33", "0.00", "411.11"]

// The bill's lines, or else the reason for refusing the logs.
fn outcome(current: Str, tasks: Str = usual_task) -> List<Text> {
  tab = open_tab("/")
  paste_logs(tab, current, tasks)
  lines = if tab.is_visible(css("dialog")) { tab.texts(role(:alert)) } else { bill_lines(tab) }
  tab.close()
  lines
}

const ask_for_names: List<Text> = ["Line 1: name the columns, as in time_s,current_mA."]

test "voltage isn't billed as current" {
  expect outcome("time_s,vbat,ibat\n{with_voltage}") == ask_for_names
  expect outcome("time_s,vbat,ibat_mA\n{with_voltage}") == usual_bill
}

test "a channel called A isn't taken for amperes" {
  expect outcome("Time (s),Ch A Voltage (V),Ch A I (mA)\n{with_voltage}") == usual_bill
}

test "the second of two columns is the current, unless it's volts or watts" {
  expect outcome("time_s,ibat\n{usual_current}") == usual_bill
  expect outcome("Time,Volts\n{usual_current}") == ask_for_names
  expect outcome("Time,Watts\n{usual_current}") == ask_for_names
}
