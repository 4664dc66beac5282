// A task log that's on another clock: the warning, the shift and lining it up.
import test_tabs { BrowserTab, css, open_tab }
import ./helpers {
  bill_lines, drop_logs, estimate, figure, open_logs, paste_logs, selection, set, usual_current,
  usual_task,
}

with test_tabs

test "a log on another clock is noticed, and can be lined up" {
  tab = open_logs("0,4\n10,94\n14,4\n40,94\n42,4\n60,4", "a,5010,5014,no\nb,5040,5042,no")
  expect tab.has_text(css(".clocks"), "no wake-up for 2 of 2 logged runs")
  expect tab.is_visible("Logged runs that fall in a wake-up: 0 of 2.")
  tab.click("Line them up")
  expect tab.is_visible("Logged runs that fall in a wake-up: 2 of 2.")
  expect tab.count(css(".clocks")) == 0 and tab.value("Shift task log by, s") == "-5000.000"
  expect tab.texts(css(".ranking td:last-child")) == ["100.00", "50.00"]
  tab.click("Line up the log")
  expect tab.is_visible("No other shift fits the task log better.")
  set(tab, "Shift task log by, s", "0")
  expect tab.is_visible("No task used any charge here.")
}

test "the clocks are blamed only if over a quarter of the runs have no wake-up" {
  current = "0,4 / 10,94 / 14,4 / 40,94 / 42,4 / 70,94 / 71,4 / 120,4"
  tasks = "a,10,14,no / a,40,42,no / a,70,71,no / b,100,101,no"
  bill: List<Text> = ["a | – | +568 h | 175.00", "133.33", "0.00", "308.33"]
  tab = open_logs(current, tasks)
  expect tab.is_visible("Logged runs that fall in a wake-up: 3 of 4.")
  expect tab.count(css(".clocks")) == 0 and bill_lines(tab) == bill
  paste_logs(tab, current, "{tasks} / b,110,111,no")
  expect tab.has_text(css(".clocks"), "no wake-up for 2 of 5 logged runs")
  expect bill_lines(tab) == bill
}

test "the clocks are blamed only while the settings leave a wake-up to line the log up with" {
  tab = open_logs("0,4\n10,94\n14,4\n60,4", "a,30,34,no")
  for label in ["Awake above, mA", "Sleeping level, mA"] {
    expect tab.count(css(".clocks")) == 1
    set(tab, label, "94")
    expect figure(tab, "Wake-ups") == "0" and tab.count(css(".clocks")) == 0
    tab.click("Reset")
  }
}

// The task log goes on for a day after the meter's two minutes, and they're on the same clock.
test "lining up doesn't spoil a log that already fits" {
  later = List.filled_by(1000, i => "ping,{1000 + i * 90},{1001 + i * 90},no")
  tab = open_tab("/")
  drop_logs(
    tab,
    "0,4\n10,94\n14,4\n40,94\n42,4\n77,94\n78,4\n120,4",
    "boot,-500,-499,no\na,10,14,no\nb,40,42,no\nc,77,78,no\n{later.join("\n")}",
  )
  tab.click("Line up the log")
  expect tab.texts(css(".fit")) == ["Logged runs that fall in a wake-up: 3 of 1,004."]
  expect tab.value("Shift task log by, s") == "0.000"
}

// The meter is on Tokyo time, and the phone logs in UTC, which is nine hours behind.
const current_in_tokyo = """
  23:00:00,4
  23:30:00,44
  02:00:00,144
  02:00:10,44
  03:00:00,144
  03:00:10,44
  04:00:00,4
  05:00:00,144
  05:00:10,4
  07:00:00,4
  """

const tasks_in_utc = """
  lock,14:30:00,19:00:00,no
  mail,17:00:00,17:00:10,no
  mail,18:00:00,18:00:10,no
  mail,20:00:00,20:00:10,no
  """

fn expect_lined_up(tab: BrowserTab) {
  expect tab.texts(css(".fit")) == ["Logged runs that fall in a wake-up: 4 of 4."]
  expect bill_lines(tab)
    == ["lock | – | +814 h | 180.16", "mail | – | +0.27 h | 0.78", "32.00", "0.00", "212.94"]
}

test "a task log in another time zone keeps all its runs, whichever way round it's shifted" {
  tab = open_logs(current_in_tokyo, tasks_in_utc)
  set(tab, "Shift task log by, s", each("32400", "-54000"))
  expect_lined_up(tab)
}

test "a task log in another time zone can be lined up" {
  tab = open_logs(current_in_tokyo, tasks_in_utc)
  tab.click("Line up the log")
  expect tab.value("Shift task log by, s") == "32400.000"
  expect_lined_up(tab)
}

test "paging and a fix go by the shifted runs, on a night that passes midnight" {
  before_midnight = "23:59:00,4 / 23:59:10,40 / 23:59:10.05,4 / 23:59:55,204 / 23:59:58,44"
  tab = open_logs(
    "{before_midnight} / 00:00:08,4 / 00:00:30,204 / 00:00:33,44 / 00:00:43,4 / 00:01:00,4",
    "mail,14:59:55,14:59:58,yes / mail,15:00:30,15:00:33,yes",
  )
  set(tab, "Shift task log by, s", "32400")
  set(tab, "Paging up to, ms", "50")
  set(tab, "Keep 1 run in N, for mail", "2")
  expect figure(tab, "Wake-ups") == "2" and tab.is_visible("1 pulse")
  expect bill_lines(tab) == ["mail | 40% | +803 h | 555.56", "133.33", "0.50", "0.00", "689.39"]
  expect estimate(tab) == "193 h → 324 h +131 h | That saves 278 µAh and avoids 1 wake-up."
  expect selection(tab) == "23:59:00.000 to 00:01:00.000"
}

test "a task log in plain numbers is a day out if it's shifted by a day" {
  tab = open_logs(usual_current, usual_task)
  set(tab, "Shift task log by, s", "86400")
  expect tab.texts(css(".fit")) == ["Logged runs that fall in a wake-up: 0 of 1."]
}
