// A wake-up may go on long after its radio has gone off.
import test_tabs { BrowserTab }
import ./helpers { bill_lines, open_logs, set, what_it_saves }

with test_tabs

// The phone sleeps at 4 mA, and mail syncs three times for 3 s. The first two leave tails of 10 s.
fn open_three_syncs(current_from_203: Str, other_tasks: Str = "") -> BrowserTab {
  open_logs(
    "0,4\n20,204\n23,44\n33,4\n100,204\n103,44\n113,4\n200,204\n{current_from_203}",
    "mail,20,23,yes\nmail,100,103,yes\nmail,200,203,yes\n{other_tasks}",
  )
}

test "unlogged work after a tail is unexplained, unless the usual tail is half as long" {
  tab = open_three_syncs("203,44\n213,304\n261,4\n900,4")
  expect bill_lines(tab) == ["mail | 40% | +28.6 h | 0.83", "1.00", "4.00", "5.83"]
  tab.click("Remove mail")
  expect what_it_saves(tab) == "Removing mail saves 833 µAh and avoids 2 wake-ups."
  set(tab, "Usual radio tail, s", "29")
  expect bill_lines(tab) == ["mail | 90% | +829 h | 4.83", "1.00", "0.00", "5.83"]
}

test "a tail of 20 s is the task's, however short the usual one is" {
  tab = open_three_syncs("203,44\n223,4\n300,4")
  expect bill_lines(tab) == ["mail | 47% | +739 h | 0.95", "0.33", "0.00", "1.28"]
  set(tab, "Usual radio tail, s", "1")
  expect bill_lines(tab) == ["mail | 47% | +739 h | 0.95", "0.33", "0.00", "1.28"]
}

test "a tail that's a millisecond too long gets the usual length" {
  tab = open_three_syncs("203,44\n223.001,4\n300,4")
  expect bill_lines(tab) == ["mail | 40% | +489 h | 0.83", "0.34", "0.11", "1.28"]
}

test "a scan that outlasts a tail pays for the rest of its work, and is credited with it" {
  tab = open_three_syncs("203,104\n251.5,4\n900,4", other_tasks: "scan,200,250,no")
  expect bill_lines(tab)
    == ["scan | – | +164 h | 1.25", "mail | 46% | +72 h | 0.78", "1.00", "0.04", "3.07"]
}
