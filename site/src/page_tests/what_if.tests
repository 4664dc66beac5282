import test_tabs { css }
import ./helpers { bill_lines, estimate, figure, open_example, paste_logs, select, what_it_saves }

with test_tabs

// The figures come from the sums in figures.tests. Together the two save all 2,110 mAs of theirs.
test "a shared wake-up is saved only once both of its tasks are removed" {
  tab = open_example()
  tab.click("Remove weather")
  expect estimate(tab) == "159 h → 161 h +2.13 h | Removing weather saves 11.1 µAh and avoids no wake-ups. Other tasks still need 1 shared wake-up."
  tab.click("Remove mail-sync")
  expect estimate(tab) == "159 h → 527 h +369 h | Removing weather and mail-sync saves 586 µAh and avoids 2 wake-ups."
  expect tab.attribute(css("path.saved"), "d") != ""

  tab.click("Put them back")
  expect estimate(tab).is_empty() and not tab.is_checked("Remove weather")
  expect tab.attribute(css("path.saved"), "d") == ""
}

// From 60 s to 66 s the phone draws 584 mAs, of which mail-sync's work and tail are 560.
test "a selection is credited with its own part of a wake-up, and with no other wake-up" {
  tab = open_example()
  tab.click("Remove mail-sync")
  select(tab, "00:01:00", "00:01:06")
  expect bill_lines(tab) == ["mail-sync | 29% | +959 h | 155.55", "6.67", "0.00", "162.22"]
  expect estimate(tab) == "41.1 h → 1,000 h +959 h | Removing mail-sync saves 156 µAh and avoids 1 wake-up."
  select(tab, "00:01:12", "00:02:00")
  expect what_it_saves(tab) == "Removing mail-sync saves 0 nAh and avoids no wake-ups."
}

test "ticks outlast a selection, and not a new night" {
  tab = open_example()
  tab.click("Remove weather")
  select(tab, "00:01:20", "00:01:40")
  expect what_it_saves(tab) == "Removing weather saves 0 nAh and avoids no wake-ups."
  expect tab.has_text(css(".caution"), "repeats this 20 s")
  expect tab.attribute(css("path.saved"), "d") != ""
  paste_logs(tab, "0,4\n3000,90\n3001,4\n3600,4", "weather,3000,3001")
  expect estimate(tab).is_empty() and tab.count(css(".caution")) == 0
}

test "the battery's capacity scales the hours, is kept, and can't be zero" {
  tab = open_example()
  tab.type("Battery capacity in mAh", "2000")
  tab.press("enter")
  expect figure(tab, "Standby at this rate") == "79.5 h"
  expect tab.texts(css(".ranking .gain"))[0] == "+40.8 h"
  tab.type("Battery capacity in mAh", "0")
  tab.press("enter")
  expect figure(tab, "Standby at this rate") == "79.5 h"
  tab.reload()
  expect tab.value("Battery capacity in mAh") == "2000"
}
