// The sleeping level and its threshold, on nights with a wakelock, a meter's dropout or a step.
import test_tabs { css, open_tab }
import ./helpers { bill_lines, detected, figure, open_logs, paste_logs, remainder, set }

with test_tabs

test "a wakelock that sticks after five minutes isn't taken for sleep" {
  tab = open_logs("0,4\n300,60\n28800,60", "gps-lock,300,28800,no")
  expect figure(tab, "Sleeping level") == "4 mA" and figure(tab, "Wake-ups") == "1"
  expect tab.count(css(".warning")) == 0
  expect bill_lines(tab) == ["gps-lock | – | +933 h | 443.33", "32.00", "0.00", "475.33"]
}

test "a phone that's busy whenever no task is logged keeps the lower sleeping level" {
  tab = open_logs("0,300\n120,4\n28800,4", "service,120,28800,no")
  expect figure(tab, "Sleeping level") == "4 mA"
  expect tab.is_visible("No task used any charge here.")
  expect remainder(tab) == ["32.00", "9.87", "41.87"]
}

test "typing the sleeping level uncovers a wakelock that lasted all night" {
  tab = open_logs("0,60\n28800,60", "gps-lock,0,28800,no")
  set(tab, "Sleeping level, mA", "4")
  expect tab.attribute("Awake above, mA", "placeholder") == "8.000 (auto)"
  expect figure(tab, "Wake-ups") == "1" and tab.count(css(".warning")) == 0
  expect bill_lines(tab) == ["gps-lock | – | +933 h | 448.00", "32.00", "0.00", "480.00"]
}

test "if a task ran all night, the page doubts its sleeping level until one is typed" {
  tab = open_logs("0,60\n28800,60", "gps-lock,0,28800,no")
  expect figure(tab, "Sleeping level") == "60 mA"
  expect remainder(tab) == ["480.00", "0.00", "480.00"]
  expect tab.texts(css(".warning")) == [
    "Tasks ran throughout this log, so the sleeping level may be too high. You can type one under Detection.",
  ]
  expect not tab.screen().contains("clock") and not tab.screen().contains("only its sleeping")

  set(tab, "Awake above, mA", "200")
  expect tab.has_text(css(".warning"), "may be too high")
  tab.click("Reset")
  set(tab, "Sleeping level, mA", "4")
  expect not tab.screen().contains("may be too high")
  tab.click("Reset")
  expect tab.has_text(css(".warning"), "may be too high")
}

// The lock is held for all but `free` milliseconds. The pings have no wake-up, which would suggest
// another clock, and the phone may wake for a second of the lock.
test "the page clears the tasks only if the level is settled, and blames clocks only if it woke" {
  set_time_limit(4m)
  tab = open_tab("/")
  for length in [599_999, 600_000, 28_800_000] {
    for free in [0, 59_999, 60_000] {
      for peak in [60, 300] {
        paste_logs(
          tab,
          "time_ms,mA\n0,60\n100000,{peak}\n101000,60\n{length},60",
          "lock,{free},{length},no\nping,200000,201000,no\nping,300000,301000,no",
        )

        (screen, is_in_doubt) = (tab.screen(), length >= 600_000 and free < 60_000)
        expect screen.contains("may be too high") == is_in_doubt
        expect screen.contains("only its sleeping current") == (peak == 60 and not is_in_doubt)
        expect screen.contains("different clocks") == (peak == 300)
      }
    }
  }
}

test "a dropout in a wakelock's few free minutes isn't taken for the sleeping level" {
  tab = open_logs("0,0\n7,4\n300,60\n28800,60", "gps-lock,300,28800,no")
  expect detected(tab) == ("4 mA", "8.000 (auto)", "1")
  expect bill_lines(tab) == ["gps-lock | – | +933 h | 443.34", "31.99", "0.00", "475.33"]
}

test "zeros for just under half of a log are a dropout, and are billed at nothing" {
  tab = open_logs("0,0\n449,4\n900,4", "")
  expect detected(tab) == ("4 mA", "8.000 (auto)", "0")
  expect remainder(tab) == ["501.11", "0.00", "501.11"]
  set(tab, "Sleeping level, mA", "4")
  expect detected(tab) == ("4 mA", "8.000 (auto)", "0")
}

test "zeros for half of a log are its sleeping level" {
  tab = open_logs("0,0\n450,4\n900,4", "")
  expect detected(tab) == ("0 µA", "0.500 (auto)", "1")
  expect remainder(tab) == ["0.00", "500.00", "500.00"]
}

test "a step in the sleeping current doesn't hide a task, whether the level is found or typed" {
  tab = open_logs("0,4\n3600,30\n5400,4\n10800,8\n28800,8", "scan,3600,5400,no")
  for typed in ["", "4"] {
    set(tab, "Sleeping level, mA", typed)
    expect detected(tab) == ("4 mA", "8.000 (auto)", "1")
    expect bill_lines(tab) == ["scan | – | +123 h | 13.00", "52.00", "0.00", "65.00"]
    expect tab.has_text(css(".remark"), "31% of the night's charge is above the sleeping level.")
  }

  set(tab, "Sleeping level, mA", "8")
  expect detected(tab) == ("8 mA", "16.000 (auto)", "1")
  expect bill_lines(tab)[0] == "scan | – | +100 h | 11.00"
}

test "a current that doubles again and again isn't all taken for sleep" {
  tab = open_logs("0,4\n1800,8\n4200,16\n9000,32\n28800,32", "")
  expect detected(tab) == ("4 mA", "8.000 (auto)", "1")
  expect bill_lines(tab) == ["34.67", "170.00", "204.67"]
}
