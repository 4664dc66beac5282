// Ticks, fewer runs, a timeout and a shorter tail, tried on the page.
import test_tabs { BrowserTab, css, open_tab }
import ./helpers {
  bill_lines, estimate, open_example, open_logs, paste_logs, select, set, usual_current,
  what_it_saves,
}

with test_tabs

const keep_chat = "Keep 1 run in N, for chat"
const stop_chat = "Stop runs after T s, for chat"
const radio = "Release the radio after T s"

const four_wake_ups = "0,4 / 100,204 / 101,44 / 111,4 / 300,204 / 301,44 / 311,4 / 500,204 / 501,44 / 511,4 / 700,204 / 701,44 / 711,4 / 900,4"
const chat = "chat,100,101,yes / chat,300,301,yes / chat,500,501,yes / chat,700,701,yes"
const wakelock = "0,4 / 100,64 / 500,264 / 503,104 / 513,64 / 800,4 / 900,4"

fn pace(tab: BrowserTab) -> List<Text> { tab.texts(css(".pace")) }

fn listed_fixes(tab: BrowserTab) -> List<Text> { tab.texts(css(".fixes b")) }

// The figures come from the sums in bill.tests. Together the two save all 2,110 mAs of theirs.
test "a shared wake-up is saved only once both of its tasks are removed" {
  tab = open_example()
  tab.click("Remove weather")
  expect estimate(tab)
    == "159 h → 161 h +2.13 h | Removing weather saves 11.1 µAh and avoids no wake-ups. Other tasks still need 1 shared wake-up."
  tab.click("Remove mail-sync")
  expect estimate(tab)
    == "159 h → 527 h +369 h | Removing weather and mail-sync saves 586 µAh and avoids 2 wake-ups."
  expect tab.attribute(css("path.saved"), "d") != ""

  tab.click("Put them back")
  expect estimate(tab).is_empty() and not tab.is_checked("Remove weather")
  expect tab.attribute(css("path.saved"), "d") == ""
}

test "five tasks that tie are listed by name, and save nothing until all are ticked" {
  tasks = "e,20,23,yes / d,20,23,yes / c,20,23,yes / b,20,23,yes / a,20,23,yes"
  tab = open_logs(usual_current, tasks)
  expect bill_lines(tab)[..5] == [
    "a | 40% | +0 h | 55.56",
    "b | 40% | +0 h | 55.56",
    "c | 40% | +0 h | 55.56",
    "d | 40% | +0 h | 55.55",
    "e | 40% | +0 h | 55.55",
  ]
  for task in ["a", "b", "c", "d"] { tab.click("Remove {task}") }
  expect what_it_saves(tab)
    == "Removing a, b, c and d saves 0 nAh and avoids no wake-ups. Other tasks still need 1 shared wake-up."
  tab.click("Remove e")
  expect estimate(tab)
    == "324 h → 1,000 h +676 h | Removing 5 tasks saves 278 µAh and avoids 1 wake-up."
}

// From 60 s to 66 s the phone draws 584 mAs, of which mail-sync's work and tail are 560.
test "a selection is credited with its own part of a wake-up, and with no other wake-up" {
  tab = open_example()
  tab.click("Remove mail-sync")
  select(tab, "00:01:00", "00:01:06")
  expect bill_lines(tab) == ["mail-sync | 29% | +959 h | 155.55", "6.67", "0.00", "162.22"]
  expect estimate(tab)
    == "41.1 h → 1,000 h +959 h | Removing mail-sync saves 156 µAh and avoids 1 wake-up."
  select(tab, "00:01:12", "00:02:00")
  expect what_it_saves(tab) == "Removing mail-sync saves 0 nAh and avoids no wake-ups."
}

test "ticks outlast a selection, and not a new night" {
  tab = open_example()
  tab.click("Remove weather")
  select(tab, "00:01:20", "00:01:40")
  expect what_it_saves(tab) == "Removing weather saves 0 nAh and avoids no wake-ups."
  expect tab.has_text(css(".caution"), "repeats this 20 s")
  expect tab.attribute(css("path.saved"), "d") != ""
  paste_logs(tab, "0,4\n3000,90\n3001,4\n3600,4", "weather,3000,3001")
  expect estimate(tab).is_empty() and tab.count(css(".caution")) == 0
}

test "keeping 1 run in N saves the runs that are dropped, and says what remains" {
  tab = open_logs(four_wake_ups, chat)
  set(tab, keep_chat, "2")
  expect estimate(tab) == "600 h → 750 h +150 h | That saves 333 µAh and avoids 2 wake-ups."
  expect pace(tab) == ["2 of 4 runs remain, 6 min 40 s apart instead of 3 min 20 s."]
  expect bill_lines(tab)[0] == "chat | 67% | +400 h | 0.67"
  set(tab, keep_chat, "3")
  expect estimate(tab) == "600 h → 750 h +150 h | That saves 333 µAh and avoids 2 wake-ups."
  expect pace(tab) == ["2 of 4 runs remain, 10 min apart instead of 3 min 20 s."]
  for count in ["4", "9", "1000000"] {
    set(tab, keep_chat, count)
    expect estimate(tab) == "600 h → 857 h +257 h | That saves 500 µAh and avoids 3 wake-ups."
    expect pace(tab) == ["1 of 4 runs remains. They were 3 min 20 s apart."]
  }

  set(tab, keep_chat, "1")
  expect estimate(tab) == "600 h → 600 h +0 h | That saves 0 nAh and avoids no wake-ups."
  set(tab, keep_chat, " ")
  expect estimate(tab) == "" and pace(tab).is_empty()
}

test "runs are counted through the whole log, and a fix is listed even if its task has no row" {
  tab = open_logs(four_wake_ups, chat)
  set(tab, keep_chat, "2")
  select(tab, "00:03:20", "00:06:40")
  expect estimate(tab) == "571 h → 1,000 h +429 h | That saves 167 µAh and avoids 1 wake-up."
  select(tab, "00:06:40", "00:10:00")
  expect estimate(tab) == "571 h → 571 h +0 h | That saves 0 nAh and avoids no wake-ups."
  select(tab, "00:00:00", "00:01:00")
  expect not tab.is_visible("Remove chat") and tab.value(keep_chat) == "2"
  expect pace(tab) == ["2 of 4 runs remain, 6 min 40 s apart instead of 3 min 20 s."]
  tab.click("Clear: {keep_chat}")
  expect estimate(tab) == "" and listed_fixes(tab) == ["The whole phone"]
}

test "fixes for two tasks combine, and unticking a task brings its settings back" {
  tab = open_logs(four_wake_ups, "{chat} / mail,300,301,yes / mail,700,701,yes")
  set(tab, keep_chat, "2")
  expect estimate(tab)
    == "600 h → 600 h +0 h | That saves 0 nAh and avoids no wake-ups. 2 shared wake-ups are still needed."
  tab.type("Task to fix", "mail")
  set(tab, "Keep 1 run in N, for mail", "2")
  both = "600 h → 667 h +66.7 h | That saves 167 µAh and avoids 1 wake-up. 1 shared wake-up is still needed."
  expect estimate(tab) == both and listed_fixes(tab) == ["chat", "mail", "The whole phone"]
  tab.click("Remove mail")
  expect estimate(tab) == "600 h → 750 h +150 h | That saves 333 µAh and avoids 2 wake-ups."
  expect pace(tab)[1] == "No runs remain while it's ticked."
  tab.click("Remove mail")
  expect estimate(tab) == both
    and pace(tab)[1] == "1 of 2 runs remains. They were 6 min 40 s apart."
}

test "releasing the radio saves the rest of each tail, but for its last second" {
  tab = open_logs(four_wake_ups, chat)
  set(tab, radio, "2")
  expect estimate(tab) == "600 h → 738 h +138 h | That saves 311 µAh and avoids no wake-ups."
  set(tab, radio, "0")
  expect estimate(tab) == "600 h → 789 h +189 h | That saves 400 µAh and avoids no wake-ups."
  for seconds in ["9", "30"] {
    set(tab, radio, seconds)
    expect estimate(tab) == "600 h → 600 h +0 h | That saves 0 nAh and avoids no wake-ups."
  }

  set(tab, radio, "2")
  set(tab, keep_chat, "2")
  expect estimate(tab) == "600 h → 849 h +249 h | That saves 489 µAh and avoids 2 wake-ups."
}

test "stopping a wakelock saves what no other run needs" {
  tab = open_logs(wakelock, "lock,100,800,no / mail,500,503,yes")
  set(tab, "Stop runs after T s, for lock", "60")
  expect estimate(tab) == "77.3 h → 398 h +321 h | That saves 10.4 mAh and avoids no wake-ups."
  set(tab, "Stop runs after T s, for lock", "700")
  expect estimate(tab) == "77.3 h → 77.3 h +0 h | That saves 0 nAh and avoids no wake-ups."
  expect tab.is_visible("Remaining runs are assumed to cost what they did.")
  set(tab, "Stop runs after T s, for lock", "")
  tab.click("Remove lock")
  expect what_it_saves(tab)
    == "Removing lock saves 11.4 mAh and avoids no wake-ups. Other tasks still need 1 shared wake-up."
  expect not tab.is_visible("Remaining runs are assumed to cost what they did.")
}

test "a stopped run's tail begins at its new end" {
  tab = open_logs("0,4 / 100,204 / 220,44 / 230,4 / 900,4", "backup,100,220,yes")
  set(tab, "Stop runs after T s, for backup", "30")
  expect estimate(tab) == "129 h → 309 h +181 h | That saves 4.54 mAh and avoids no wake-ups."
  set(tab, radio, "2")
  expect estimate(tab) == "129 h → 359 h +230 h | That saves 4.99 mAh and avoids no wake-ups."
}

test "a wake-up is avoided only if the stopped run ends before it" {
  tab = open_logs("0,4 / 100,104 / 110,4 / 500,104 / 510,4 / 900,4", "scan,100,510,no")
  set(tab, "Stop runs after T s, for scan", "400")
  expect estimate(tab) == "643 h → 783 h +140 h | That saves 278 µAh and avoids 1 wake-up."
  set(tab, "Stop runs after T s, for scan", "400.001")
  expect estimate(tab) == "643 h → 750 h +107 h | That saves 222 µAh and avoids no wake-ups."
}

test "a value that isn't allowed is refused, and the last good one stays in use" {
  tab = open_logs(four_wake_ups, chat)
  set(tab, keep_chat, "2")
  refusals: List<(Text, List<Text>, Text)> = [
    (keep_chat, ["0", "2.5", "abc"], "give a whole number from 1 to 1,000,000,"),
    (stop_chat, ["0", "604800.001"], "give 0.001 to 604800 s (a week), to the millisecond,"),
    (radio, ["-1"], "give 0 to 604800 s (a week), to the millisecond,"),
  ]
  for (field, values, allowed) in refusals {
    for typed in values {
      set(tab, field, typed)
      expect tab.has_text(css(".toast"), allowed)
      tab.click("Dismiss")
      expect [keep_chat, stop_chat, radio].map(it => tab.value(it)) == ["2", "", ""]
      expect estimate(tab) == "600 h → 750 h +150 h | That saves 333 µAh and avoids 2 wake-ups."
    }
  }
}

fn set_all_three(tab: BrowserTab) {
  for field in [keep_chat, stop_chat, radio] { set(tab, field, "2") }
}

test "putting them back clears every fix, and so does another night" {
  tab = open_logs(four_wake_ups, chat)
  set_all_three(tab)
  tab.click("Put them back")
  expect estimate(tab) == "" and [keep_chat, stop_chat, radio].all(it => tab.value(it) == "")
  set_all_three(tab)
  tab.click(css("#nights"))
  tab.click("Generate a stuck wakelock")
  expect estimate(tab) == "" and tab.value(radio) == "" and not tab.is_visible("Put them back")
}

// With a shift of 200 s, the runs that remain are at 300 s and 700 s, and nobody pays at 100 s.
test "fixes last through a change of Detection" {
  tab = open_logs(four_wake_ups, chat)
  set(tab, keep_chat, "2")
  set(tab, "Shift task log by, s", "200")
  expect estimate(tab) == "600 h → 667 h +66.7 h | That saves 167 µAh and avoids 1 wake-up."
  expect pace(tab) == ["2 of 4 runs remain, 6 min 40 s apart instead of 3 min 20 s."]
}

test "a tick is listed too, and can be cleared where its task has no row" {
  tab = open_logs(four_wake_ups, chat)
  tab.click("Remove chat")
  select(tab, "00:00:00", "00:01:00")
  expect listed_fixes(tab) == ["chat", "The whole phone"]
  tab.click("Put chat back")
  expect estimate(tab) == "" and listed_fixes(tab) == ["The whole phone"]
}

test "fixes leave the bill, the summary, the wake-ups and the CSV as they were" {
  tab = open_logs(four_wake_ups, chat)
  tab.click("Download as CSV")
  before = tab.texts(css(".summary, .ranking, .wake-ups, .detection"))
  set_all_three(tab)
  tab.click("Download as CSV")
  expect tab.texts(css(".summary, .ranking, .wake-ups, .detection")) == before
  expect tab.downloads().size == 2 and tab.downloads()[0] == tab.downloads()[1]
}

test "on a phone, the fixes fit and the new standby time stays in sight" {
  long = "com.example.messenger.keepalive.BackgroundConnectionService"
  tab = open_logs(four_wake_ups, "{chat} / {long},300,301,yes / mail,700,701,yes")
  tab.resize(320, 400)
  set_all_three(tab)
  tab.click("Remove {long}")
  tab.type("Task to fix", long)
  set(tab, radio, "1,5")
  expect tab.value(radio) == "1.5" and not tab.overflows_horizontally(css("html"))
  expect tab.bounding_box(radio).height >= 35.0
  expect 0.0 <= tab.bounding_box(css(".change")).y < tab.bounding_box(radio).y < 400.0
}

// Where each stretch that's marked as saved begins and ends, on a chart with a column a second.
fn seconds_saved(tab: BrowserTab) -> List<Int> {
  expect tab.bounding_box(css("#stage")).width.floor() == 900.0
  path = tab.attribute(css("path.saved"), "d") else panic("there's no such path")
  columns = path.split('M').list().filter_map(bar => bar.cut(' ').0.to_int())
  columns.flat_map(x => [x, x + 1]).filter(x => columns.has(x) != columns.has(x - 1))
}

test "the chart marks just the time that's freed" {
  tab = open_logs(wakelock, "lock,100,800,no / mail,500,503,yes")
  tab.resize(1606, 1000)
  set(tab, "Stop runs after T s, for lock", "60")
  expect seconds_saved(tab) == [160, 500, 513, 799]

  paste_logs(tab, "0,4\n100,204\n220,44\n230,4\n900,4", "backup,100,220,yes")
  set(tab, "Stop runs after T s, for backup", "30")
  expect seconds_saved(tab) == [140, 229]
  set(tab, radio, "2")
  expect seconds_saved(tab) == [132, 229]
}

test "the help gives the fixes' rules and limits" {
  tab = open_tab("/")
  tab.click("How it works")
  for said in [
    "Keep 1 run in N",
    "Stop runs after T s",
    radio,
    "put off isn't counted",
    "reconnecting",
  ] {
    expect tab.has_text(css("dialog"), said)
  }
}
