import test_tabs { css, open_tab }

with test_tabs

test "the page opens on a whole generated night" {
  tab = open_tab("/")
  times = tab.texts(css(".scope .time-labels span"))
  expect times.has("00:00") and times.has("06:00")
  expect tab.count(css(".current .task-0.tail")) == 1
}
