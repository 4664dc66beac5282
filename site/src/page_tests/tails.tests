// Who pays for a radio's tail, if the wake-up goes on long after it or a slow meter misses its run.
import test_tabs { BrowserTab, css }
import ./helpers { bill_lines, open_logs, remainder, seconds_marked, set, what_it_saves }

with test_tabs

// The phone sleeps at 4 mA, and mail syncs three times for 3 s. The first two leave tails of 10 s.
fn open_three_syncs(current_from_203: Str, other_tasks: Str = "") -> BrowserTab {
  open_logs(
    "0,4\n20,204\n23,44\n33,4\n100,204\n103,44\n113,4\n200,204\n{current_from_203}",
    "mail,20,23,yes\nmail,100,103,yes\nmail,200,203,yes\n{other_tasks}",
  )
}

test "unlogged work after a tail is unexplained, unless the usual tail is half as long" {
  tab = open_three_syncs("203,44\n213,304\n261,4\n900,4")
  expect bill_lines(tab) == ["mail | 40% | +28.6 h | 0.83", "1.00", "4.00", "5.83"]
  tab.click("Remove mail")
  expect what_it_saves(tab) == "Removing mail saves 833 µAh and avoids 2 wake-ups."
  set(tab, "Usual radio tail, s", "29")
  expect bill_lines(tab) == ["mail | 90% | +829 h | 4.83", "1.00", "0.00", "5.83"]
}

test "a tail of 20 s is the task's, however short the usual one is" {
  tab = open_three_syncs("203,44\n223,4\n300,4")
  expect bill_lines(tab) == ["mail | 47% | +739 h | 0.95", "0.33", "0.00", "1.28"]
  set(tab, "Usual radio tail, s", "1")
  expect bill_lines(tab) == ["mail | 47% | +739 h | 0.95", "0.33", "0.00", "1.28"]
}

test "a tail that's a millisecond too long gets the usual length" {
  tab = open_three_syncs("203,44\n223.001,4\n300,4")
  expect bill_lines(tab) == ["mail | 40% | +489 h | 0.83", "0.34", "0.11", "1.28"]
}

test "a scan that outlasts a tail pays for the rest of its work, and is credited with it" {
  tab = open_three_syncs("203,104\n251.5,4\n900,4", other_tasks: "scan,200,250,no")
  expect bill_lines(tab)
    == ["scan | – | +164 h | 1.25", "mail | 46% | +72 h | 0.78", "1.00", "0.04", "3.07"]
}

// The phone sleeps at 4 mA, and draws 40 mA more from 21 s to 31 s.
fn open_lone_tail(tasks: Str) -> BrowserTab {
  tab = open_logs("0,4\n20,4\n21,44\n31,4\n120,4", tasks)
  tab.resize(1440, 1000)
  tab
}

test "a radio run that ended up to a second before a wake-up pays for its tail" {
  for run in ["keepalive,20.2,20.5,yes", "keepalive,19.7,20,yes"] {
    tab = open_lone_tail(run)
    expect bill_lines(tab) == ["keepalive | 100% | +455 h | 111.11", "133.33", "0.00", "244.44"]
    expect tab.is_visible("Logged runs that fall in a wake-up: 1 of 1.")
    expect tab.count(css(".clocks")) == 0
    expect tab.texts(css(".wake-ups tbody td"))
      == ["00:00:21", "keepalive", "10 s", "10 s", "111 µAh"]
    expect seconds_marked(tab, ".lane.awake path") == [21, 31]
    expect seconds_marked(tab, ".lane.task-0 .tail") == [20, 31]
  }
}

test "a task that runs in that tail isn't credited with the wake-up" {
  tab = open_lone_tail("keepalive,20.2,20.5,yes\nweather,21,22,yes")
  expect bill_lines(tab)[..2]
    == ["weather | 84% | +12.7 h | 69.44", "keepalive | 100% | +0 h | 41.67"]
  tab.click("Remove weather")
  expect what_it_saves(tab)
    == "Removing weather saves 5.56 µAh and avoids no wake-ups. Other tasks still need 1 shared wake-up."
  tab.click("Remove keepalive")
  expect what_it_saves(tab) == "Removing weather and keepalive saves 111 µAh and avoids 1 wake-up."
}

test "a run that ended any earlier, or didn't use the radio, pays nothing" {
  for run in ["keepalive,19.7,19.999,yes", "keepalive,20.2,20.5,no"] {
    tab = open_lone_tail(run)
    expect tab.is_visible("No task used any charge here.")
    expect remainder(tab) == ["133.33", "111.11", "244.44"]
    expect tab.is_visible("Logged runs that fall in a wake-up: 0 of 1.")
  }
}

// The keepalive's request is seen at 10 s. Its reply falls between two readings, and leaves a tail.
test "a run that began in an earlier wake-up still needs the one that it ends just before" {
  tab = open_logs("0,4\n10,44\n11,4\n21,44\n31,4\n120,4", "keepalive,10,20.5\nweather,21,22")
  tab.click("Remove weather")
  expect what_it_saves(tab)
    == "Removing weather saves 5.56 µAh and avoids no wake-ups. Other tasks still need 1 shared wake-up."
}
