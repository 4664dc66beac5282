// The meter is on Tokyo time, and the phone logs in UTC, which is nine hours behind.
import test_tabs { BrowserTab, css }
import ./helpers { bill_lines, open_logs, set }

with test_tabs

const current = """
  23:00:00,4
  23:30:00,44
  02:00:00,144
  02:00:10,44
  03:00:00,144
  03:00:10,44
  04:00:00,4
  05:00:00,144
  05:00:10,4
  07:00:00,4
  """

const tasks = """
  lock,14:30:00,19:00:00,no
  mail,17:00:00,17:00:10,no
  mail,18:00:00,18:00:10,no
  mail,20:00:00,20:00:10,no
  """

fn expect_lined_up(tab: BrowserTab) {
  expect tab.texts(css(".fit")) == ["Logged runs that fall in a wake-up: 4 of 4."]
  expect bill_lines(tab)
    == ["lock | – | +814 h | 180.16", "mail | – | +0.27 h | 0.78", "32.00", "0.00", "212.94"]
}

test "a task log in another time zone keeps all its runs, whichever way round it's shifted" {
  tab = open_logs(current, tasks)
  set(tab, "Shift task log by, s", each("32400", "-54000"))
  expect_lined_up(tab)
}

test "a task log in another time zone can be lined up" {
  tab = open_logs(current, tasks)
  tab.click("Line up the log")
  expect tab.value("Shift task log by, s") == "32400.000"
  expect_lined_up(tab)
}

test "a task log in plain numbers is a day out if it's shifted by a day" {
  tab = open_logs("0,4\n20,204\n23,44\n33,4\n120,4", "mail,20,23,yes")
  set(tab, "Shift task log by, s", "86400")
  expect tab.texts(css(".fit")) == ["Logged runs that fall in a wake-up: 0 of 1."]
}
