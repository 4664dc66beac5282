// A phone may sleep at one current for part of the night, and at a higher one for the rest.
import test_tabs { css }
import ./helpers { bill_lines, detected, open_logs, set }

with test_tabs

test "a step in the sleeping current doesn't hide a task, whether the level is found or typed" {
  tab = open_logs("0,4\n3600,30\n5400,4\n10800,8\n28800,8", "scan,3600,5400,no")
  for typed in ["", "4"] {
    set(tab, "Sleeping level, mA", typed)
    expect detected(tab) == ("4 mA", "8.000 (auto)", "1")
    expect bill_lines(tab) == ["scan | – | +123 h | 13.00", "52.00", "0.00", "65.00"]
    expect tab.has_text(css(".remark"), "31% of the night's charge is above the sleeping level.")
  }

  set(tab, "Sleeping level, mA", "8")
  expect detected(tab) == ("8 mA", "16.000 (auto)", "1")
  expect bill_lines(tab)[0] == "scan | – | +100 h | 11.00"
}

test "a current that doubles again and again isn't all taken for sleep" {
  tab = open_logs("0,4\n1800,8\n4200,16\n9000,32\n28800,32", "")
  expect detected(tab) == ("4 mA", "8.000 (auto)", "1")
  expect bill_lines(tab) == ["34.67", "170.00", "204.67"]
}
