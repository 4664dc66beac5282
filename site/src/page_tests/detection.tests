// The fields that overrule what was found.
import test_tabs { css }
import ./helpers { bill_lines, figure, open_example, paste_logs, set }

with test_tabs

test "each setting changes the analysis, and never the measured total" {
  tab = open_example()
  expect tab.attribute("Usual radio tail, s", "placeholder") == "10.000 (auto)"

  // The unexplained wake-up draws 74 mA, and comes 11 s after the one before it.
  set(tab, "Ignore dips up to, s", "11")
  expect figure(tab, "Wake-ups") == "3"
  set(tab, "Ignore dips up to, s", "")
  expect figure(tab, "Wake-ups") == "4"
  set(tab, "Awake above, mA", "80")
  expect bill_lines(tab)[4..] == ["0.00", "838.89"]
  tab.click("Reset")

  // With a longer tail, mail-sync shares the last two seconds too, which moves 40 mAs to it.
  set(tab, "Usual radio tail, s", "12")
  expect tab.texts(css(".ranking td:last-child"))[..2] == ["432.64", "153.47"]

  // Each of the 32.2 s awake has 1 mA more to explain.
  set(tab, "Sleeping level, mA", "3")
  expect bill_lines(tab)[3] == "124.39" and bill_lines(tab).last() == "838.89"
}

test "a setting that makes no sense is turned down, and a new night starts afresh" {
  tab = open_example()
  set(tab, "Sleeping level, mA", "-3")
  expect figure(tab, "Sleeping level") == "4 mA"
  set(tab, "Sleeping level, mA", "2")
  paste_logs(tab, "0,7\n60,7", "")
  expect figure(tab, "Sleeping level") == "7 mA" and tab.value("Sleeping level, mA") == ""
}
