// The modem's paging, told from the real wake-ups on the page.
import test_tabs { BrowserTab, css, open_tab }
import ./helpers {
  all_figures, bill_lines, csv_rows, estimate, figure, open_logs, paste_logs, point, select,
  selection, set, view_width,
}

with test_tabs

const field = "Paging up to, ms"

// There are pulses of 50 ms at 10 s, 20 s, 50 s and 70 s. Mail wakes the phone from 30 s to 41 s,
// and something that isn't logged does for 200 ms at 60 s.
const four_pulses = "0,4 / 10,40 / 10.05,4 / 20,40 / 20.05,4 / 30,204 / 31,44 / 41,4 / 50,40 / 50.05,4 / 60,76 / 60.2,4 / 70,40 / 70.05,4 / 90,4"
const mail = "mail,30,31,yes"
const mail_line = "mail | 67% | +577 h | 166.67"

fn pulses(tab: BrowserTab) -> Text { tab.texts(css(".pulses")).join("") }

// The summary's count of wake-ups, and its time awake.
fn awake(tab: BrowserTab) -> List<Text> { [figure(tab, "Wake-ups"), figure(tab, "Time awake")] }

fn listed_wake_ups(tab: BrowserTab) -> List<Text> {
  tab.texts(css(".wake-ups tbody td:first-child"))
}

fn expect_no_paging(tab: BrowserTab) {
  expect tab.value(field) == "" and tab.count(css(".paging")) == 0
  expect awake(tab) == ["6", "11.4 s"] and listed_wake_ups(tab).size == 6
  expect bill_lines(tab) == [mail_line, "100.00", "6.00", "272.67"]
  expect csv_rows(tab)[2..] == ["sleeping drain,100.00,", "unexplained,6.00,", "measured,272.67,"]
}

test "there's no paging while the field is blank" {
  tab = open_logs(four_pulses, mail)
  expect_no_paging(tab)
  set(tab, field, "50")
  set(tab, field, " ")
  expect_no_paging(tab)
}

test "the pulses' charge moves out of what's unexplained, in the bill and the CSV" {
  tab = open_logs(four_pulses, mail)
  set(tab, field, "50")
  expect bill_lines(tab) == [mail_line, "100.00", "2.00", "4.00", "272.67"]
  expect tab.texts(css(".remainder dt"))[1].starts_with("Paging") and pulses(tab) == "4 pulses"
  expect csv_rows(tab)[2..]
    == ["sleeping drain,100.00,", "paging,2.00,", "unexplained,4.00,", "measured,272.67,"]
}

test "pulses aren't counted, listed or stepped to, and standby is as it was" {
  tab = open_logs(four_pulses, mail)
  expect all_figures(tab) == ["10.9 mA", "4 mA", "6", "11.4 s", "367 h"]
  set(tab, field, "50")
  expect all_figures(tab) == ["10.9 mA", "4 mA", "2", "11.2 s", "367 h"]
  expect listed_wake_ups(tab) == ["00:00:30", "00:01:00"] and tab.is_visible("2 in the night")
  for span in ["00:00:30.000 to 00:00:41.000", "00:01:00.000 to 00:01:00.200"] {
    tab.click("Next wake-up")
    expect selection(tab) == span
  }

  expect tab.is_disabled("Next wake-up")
  tab.click("Previous wake-up")
  expect tab.value("From") == "00:00:30.000" and tab.is_disabled("Previous wake-up")
}

test "a night with nothing but paging has no wake-up to list or step to" {
  tab = open_logs("0,4 / 10,40 / 10.05,4 / 90,4", "")
  set(tab, field, "50")
  expect awake(tab) == ["0", "none"] and pulses(tab) == "1 pulse"
  expect tab.is_visible("The current rose above the threshold only for paging.")
  expect tab.is_disabled("Next wake-up") and tab.is_disabled("Previous wake-up")
}

test "a log on another clock can still be lined up with wake-ups that were taken for pulses" {
  tab = open_logs("0,4 / 10,40 / 10.05,4 / 90,4", "ping,510,510.05,no")
  set(tab, field, "50")
  tab.click("Line them up")
  expect awake(tab) == ["1", "50 ms"] and pulses(tab) == "no pulses"
}

// There's a pulse at 298 s and another at 450 s. Mail's wake-up is under six pixels from the first.
test "a click opens a pulse only if no real wake-up is in reach" {
  tab = open_logs(
    "0,4 / 298,40 / 298.05,4 / 300,204 / 311,4 / 450,40 / 450.05,4 / 900,4",
    "mail,300,301,yes",
  )
  tab.resize(1440, 1000)
  set(tab, field, "50")
  for (seconds, start) in [(298.0, "00:05:00.000"), (450.0, "00:07:30.000")] {
    point(tab, seconds / 900.0)
    tab.pointer_down()
    tab.pointer_up()
    expect tab.value("From") == start
    tab.click("Show the whole night")
    expect view_width(tab) == "15 min"
  }
}

test "ticking a task saves the same with paging as without" {
  tab = open_logs(four_pulses, mail)
  tab.click("Remove mail")
  for typed in ["", "50", "1000"] {
    set(tab, field, typed)
    expect estimate(tab)
      == "367 h → 943 h +577 h | Removing mail saves 167 µAh and avoids 1 wake-up."
  }
}

test "a pulse is no longer than the field says, and the line shows even if there's none" {
  tab = open_logs(four_pulses, mail)
  set(tab, field, "49")
  expect bill_lines(tab)[2..4] == ["0.00", "6.00"] and pulses(tab) == "no pulses"
  expect csv_rows(tab)[3] == "paging,0.00," and awake(tab)[0] == "6"
  set(tab, field, "200")
  expect bill_lines(tab)[2..4] == ["6.00", "0.00"] and pulses(tab) == "5 pulses"
  expect awake(tab)[0] == "1"
}

test "a selection has the pulses that touch it, and what they drew in it" {
  tab = open_logs(four_pulses, mail)
  set(tab, field, "50")
  select(tab, "00:00:10.025", "00:00:25")
  expect bill_lines(tab) == ["16.64", "0.75", "0.00", "17.39"] and pulses(tab) == "2 pulses"
  expect awake(tab) == ["0", "none"]
  expect tab.texts(css(".finding")) == ["4% of the selection's charge is paging."]
  select(tab, "00:00:11", "00:00:19")
  expect tab.texts(css(".finding")) == ["The phone drew only its sleeping current."]
}

// Of the selection's 198 mAs, the pulse at 50 s draws 1.8 above sleep, the wake-up at 60 s draws
// 14.4, and ping pays 1.8.
test "the finding goes by what's still unexplained" {
  tab = open_logs(four_pulses, "{mail} / ping,70,70.05,no")
  select(tab, "00:00:45", "00:01:30")
  set(tab, field, "50")
  expect tab.texts(css(".finding")) == ["7% of the selection's charge is unexplained."]
  set(tab, field, "200")
  expect tab.texts(css(".finding")) == ["ping used 1% of the selection's charge."]
}

// The phone draws 3 mA more for 300 s, which is 900 of the night's 4,501.8 mAs.
test "paging doesn't hide a light drain or a level in doubt, or have either said twice" {
  tab = open_logs("0,4 / 10,40 / 10.05,4 / 100,7 / 400,4 / 900,4", "")
  set(tab, field, "50")
  expect tab.texts(css(".summary p")) == [
    "20% of the night's charge is above the sleeping level.",
    "It counts as sleep unless you lower the threshold under Detection.",
  ]
  paste_logs(tab, "0,4\n10,40\n10.05,4\n900,4", "lock,20,900,no")
  set(tab, field, "50")
  expect pulses(tab) == "1 pulse"
  expect tab.texts(css(".finding")) == ["The logs can't settle the sleeping level."]
}

test "a little of a longer wake-up isn't a pulse" {
  tab = open_logs(four_pulses, mail)
  set(tab, field, "50")
  select(tab, "00:00:55", "00:01:00.040")
  expect bill_lines(tab)[1..3] == ["0.00", "0.80"] and pulses(tab) == "no pulses"
  expect awake(tab) == ["1", "40 ms"]
}

test "two rises with a short dip between them are judged as one wake-up" {
  tab = open_logs("0,4 / 10,40 / 10.05,4 / 10.4,40 / 10.45,4 / 30,204 / 31,44 / 41,4 / 90,4", mail)
  set(tab, field, "50")
  expect bill_lines(tab)[2..4] == ["0.00", "1.00"] and awake(tab)[0] == "2"
  set(tab, "Ignore dips up to, s", "0.1")
  expect bill_lines(tab)[2..4] == ["1.00", "0.00"] and pulses(tab) == "2 pulses"
  expect awake(tab)[0] == "1"
}

// "ping" works in the pulse at 10 s. "push" uses the radio half a second before the one at 20 s.
test "a task still pays for a short wake-up that its run belongs to" {
  tab = open_logs(four_pulses, "{mail} / ping,10.01,10.02,no / push,19.4,19.5,yes")
  rows = bill_lines(tab)[..3]
  set(tab, field, "50")
  expect tab.texts(css(".ranking td:last-child")) == ["166.67", "0.50", "0.50"]
  expect bill_lines(tab) == rows + ["100.00", "1.00", "4.00", "272.67"]
  expect pulses(tab) == "2 pulses"
  expect listed_wake_ups(tab).sorted() == ["00:00:10", "00:00:20", "00:00:30", "00:01:00"]
}

test "a value that isn't allowed is refused, and Reset or another night clears the field" {
  tab = open_logs(four_pulses, mail)
  set(tab, field, "50")
  for typed in ["0", "1001", "2.5", "abc"] {
    set(tab, field, typed)
    expect tab.has_text(css(".toast"), "give a whole number from 1 to 1,000, or leave it blank.")
    tab.click("Dismiss")
    expect tab.value(field) == "50" and bill_lines(tab)[2] == "2.00"
  }

  tab.click("Reset")
  expect_no_paging(tab)
  set(tab, field, "50")
  tab.click(css("#nights"))
  tab.click("Generate a stuck wakelock")
  expect tab.value(field) == "" and tab.count(css(".paging")) == 0
}

test "a phone shows the count of pulses too" {
  tab = open_logs(four_pulses, mail)
  tab.resize(320, 740)
  set(tab, field, "50")
  expect tab.is_visible("4 pulses") and not tab.overflows_horizontally(css("html"))
}

test "the help gives the rule and its limit" {
  tab = open_tab("/")
  tab.click("How it works")
  expect tab.has_text(css("dialog"), "is then a pulse, unless a logged run belongs to it.")
  expect tab.has_text(css("dialog"), "Length alone can't show that a pulse was the modem's")
}
