// A meter that drops out reads zero.
import test_tabs
import ./helpers { bill_lines, detected, open_logs, remainder, set }

with test_tabs

test "a dropout in a wakelock's few free minutes isn't taken for the sleeping level" {
  tab = open_logs("0,0\n7,4\n300,60\n28800,60", "gps-lock,300,28800,no")
  expect detected(tab) == ("4 mA", "8.000 (auto)", "1")
  expect bill_lines(tab) == ["gps-lock | – | +933 h | 443.34", "31.99", "0.00", "475.33"]
}

test "zeros for just under half of a log are a dropout, and are billed at nothing" {
  tab = open_logs("0,0\n449,4\n900,4", "")
  expect detected(tab) == ("4 mA", "8.000 (auto)", "0")
  expect remainder(tab) == ["501.11", "0.00", "501.11"]
  set(tab, "Sleeping level, mA", "4")
  expect detected(tab) == ("4 mA", "8.000 (auto)", "0")
}

test "zeros for half of a log are its sleeping level" {
  tab = open_logs("0,0\n450,4\n900,4", "")
  expect detected(tab) == ("0 µA", "0.500 (auto)", "1")
  expect remainder(tab) == ["0.00", "500.00", "500.00"]
}
