import test_tabs { css, open_tab }
import ./steps

with test_tabs

// The phone sleeps at 4 mA for 1,000 s, and is then held awake at 40 mA for 4,000 s. Twenty tasks
// take turns to share a quarter of that with the lock, so each pays for 25 s of 36 mA.
test "a long wakelock with thousands of runs in it can be analyzed and explored" {
  set_time_limit(2m)
  readings = List.filled_by(100_001, i => "{i * 50},{if i < 20_000 { 4 } else { 40 }}")
  runs = List.filled_by(4000, i => "task{i % 20},{1_000_000 + i * 1000},{1_000_250 + i * 1000},no")
  tab = open_tab("/")
  tab.resize(1440, 1000)
  tab.add_file("current.csv", "text/csv", "time_ms,mA\n{readings.join("\n")}".bytes)
  tab.add_file("tasks.csv", "text/csv", "lock,1000000,5000000,no\n{runs.join("\n")}".bytes)
  tab.click("Paste logs")
  tab.drop_files(css(".log:first-child"), ["current.csv"])
  tab.drop_files(css(".log:last-child"), ["tasks.csv"])
  tab.click("Analyze")

  expect tab.texts(css(".ranking td:last-child"))[..3] == ["35.00", "0.25", "0.25"]
  expect tab.texts(css(".remainder dd")) == ["5.56", "0.00", "45.56"]
  expect tab.texts(css(".lane-names li")).last() == "13 others"
  steps.point(tab, 0.5)
  expect tab.count(css(".readout .swatch")) == 6
}
