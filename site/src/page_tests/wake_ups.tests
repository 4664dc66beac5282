import test_tabs { BrowserTab, css }
import ./helpers { open_example, selection, view_width }

with test_tabs

fn column(tab: BrowserTab, number: Int) -> List<Text> {
  tab.texts(css(".wake-ups tbody td:nth-child({number})"))
}

test "the wake-ups are listed by cost, with their tasks and tails" {
  tab = open_example()
  expect column(tab, 1) == ["00:00:19", "00:00:59", "00:01:30", "00:01:45"]
  expect tab.texts(css(".task-names span"))
    == ["mail-sync", "weather", "mail-sync", "wifi-scan", "nothing logged"]
  expect column(tab, 3) == ["15.1 s", "12.1 s", "4 s", "1 s"]
  expect column(tab, 4) == ["10 s", "10 s", "–", "–"]
  expect column(tab, 5) == ["363 µAh", "224 µAh", "100 µAh", "19.4 µAh"]
  tab.click("Awake for")
  expect column(tab, 3) == ["1 s", "4 s", "12.1 s", "15.1 s"]
}

test "a wake-up in the list opens on the chart" {
  tab = open_example()
  tab.click(css(".wake-ups button", text: "00:01:30"))
  expect selection(tab) == "00:01:30.000 to 00:01:34.000" and view_width(tab) == "5 s"
}
