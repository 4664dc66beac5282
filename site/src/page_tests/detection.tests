import test_tabs { css, open_tab }
import ./helpers { bill_lines, figure, open_example, open_logs, paste_logs, remainder, set }

with test_tabs

test "each setting changes the analysis, and never the measured total" {
  tab = open_example()
  expect tab.attribute("Usual radio tail, s", "placeholder") == "10.000 (auto)"

  // The unexplained wake-up draws 74 mA, and comes 11 s after the one before it.
  set(tab, "Ignore dips up to, s", "11")
  expect figure(tab, "Wake-ups") == "3"
  set(tab, "Ignore dips up to, s", "")
  expect figure(tab, "Wake-ups") == "4"
  set(tab, "Awake above, mA", "80")
  expect bill_lines(tab)[4..] == ["0.00", "838.89"]
  tab.click("Reset")

  // With a longer tail, mail-sync shares the last two seconds too, which moves 40 mAs to it.
  set(tab, "Usual radio tail, s", "12")
  expect tab.texts(css(".ranking td:last-child"))[..2] == ["432.64", "153.47"]

  // Each of the 32.2 s awake has 1 mA more to explain.
  set(tab, "Sleeping level, mA", "3")
  expect bill_lines(tab)[3] == "124.39" and bill_lines(tab).last() == "838.89"
}

test "a setting that makes no sense is turned down, and a new night starts afresh" {
  tab = open_example()
  set(tab, "Sleeping level, mA", "-3")
  expect figure(tab, "Sleeping level") == "4 mA"
  set(tab, "Sleeping level, mA", "2")
  paste_logs(tab, "0,7\n60,7", "")
  expect figure(tab, "Sleeping level") == "7 mA" and tab.value("Sleeping level, mA") == ""
}

test "a log on another clock is noticed, and can be lined up" {
  tab = open_logs("0,4\n10,94\n14,4\n40,94\n42,4\n60,4", "a,5010,5014,no\nb,5040,5042,no")
  expect tab.has_text(css(".clocks"), "no wake-up for 2 of 2 logged runs")
  expect tab.is_visible("Logged runs that fall in a wake-up: 0 of 2.")
  tab.click("Line them up")
  expect tab.is_visible("Logged runs that fall in a wake-up: 2 of 2.")
  expect tab.count(css(".clocks")) == 0 and tab.value("Shift task log by, s") == "-5000.000"
  expect tab.texts(css(".ranking td:last-child")) == ["100.00", "50.00"]
  tab.click("Line up the log")
  expect tab.is_visible("No other shift fits the task log better.")
  set(tab, "Shift task log by, s", "0")
  expect tab.is_visible("No task used any charge here.")
}

test "a wakelock that sticks after five minutes isn't taken for sleep" {
  tab = open_logs("0,4\n300,60\n28800,60", "gps-lock,300,28800,no")
  expect figure(tab, "Sleeping level") == "4 mA" and figure(tab, "Wake-ups") == "1"
  expect tab.count(css(".warning")) == 0
  expect bill_lines(tab) == ["gps-lock | – | +933 h | 443.33", "32.00", "0.00", "475.33"]
}

test "a phone that's busy whenever no task is logged keeps the lower sleeping level" {
  tab = open_logs("0,300\n120,4\n28800,4", "service,120,28800,no")
  expect figure(tab, "Sleeping level") == "4 mA"
  expect tab.is_visible("No task used any charge here.")
  expect remainder(tab) == ["32.00", "9.87", "41.87"]
}

test "typing the sleeping level uncovers a wakelock that lasted all night" {
  tab = open_logs("0,60\n28800,60", "gps-lock,0,28800,no")
  set(tab, "Sleeping level, mA", "4")
  expect tab.attribute("Awake above, mA", "placeholder") == "8.000 (auto)"
  expect figure(tab, "Wake-ups") == "1" and tab.count(css(".warning")) == 0
  expect bill_lines(tab) == ["gps-lock | – | +933 h | 448.00", "32.00", "0.00", "480.00"]
}

test "if a task ran all night, the page doubts its sleeping level until one is typed" {
  tab = open_logs("0,60\n28800,60", "gps-lock,0,28800,no")
  expect figure(tab, "Sleeping level") == "60 mA"
  expect remainder(tab) == ["480.00", "0.00", "480.00"]
  expect tab.texts(css(".warning")) == [
    "Tasks ran throughout this log, so the sleeping level may be too high. You can type one under Detection.",
  ]
  expect not tab.screen().contains("clock") and not tab.screen().contains("only its sleeping")

  set(tab, "Awake above, mA", "200")
  expect tab.has_text(css(".warning"), "may be too high")
  tab.click("Reset")
  set(tab, "Sleeping level, mA", "4")
  expect not tab.screen().contains("may be too high")
  tab.click("Reset")
  expect tab.has_text(css(".warning"), "may be too high")
}

test "the clocks are blamed only while the settings leave a wake-up to line the log up with" {
  tab = open_logs("0,4\n10,94\n14,4\n60,4", "a,30,34,no")
  for label in ["Awake above, mA", "Sleeping level, mA"] {
    expect tab.count(css(".clocks")) == 1
    set(tab, label, "94")
    expect figure(tab, "Wake-ups") == "0" and tab.count(css(".clocks")) == 0
    tab.click("Reset")
  }
}

// The lock is held for all but `free` milliseconds. The pings have no wake-up, which would suggest
// another clock, and the phone may wake for a second of the lock.
test "the page clears the tasks only if the level is settled, and blames clocks only if it woke" {
  set_time_limit(4m)
  tab = open_tab("/")
  for length in [599_999, 600_000, 28_800_000] {
    for free in [0, 59_999, 60_000] {
      for peak in [60, 300] {
        paste_logs(
          tab,
          "time_ms,mA\n0,60\n100000,{peak}\n101000,60\n{length},60",
          "lock,{free},{length},no\nping,200000,201000,no\nping,300000,301000,no",
        )

        (screen, is_in_doubt) = (tab.screen(), length >= 600_000 and free < 60_000)
        expect screen.contains("may be too high") == is_in_doubt
        expect screen.contains("only its sleeping current") == (peak == 60 and not is_in_doubt)
        expect screen.contains("different clocks") == (peak == 300)
      }
    }
  }
}
