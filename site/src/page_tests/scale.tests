// The longest logs and the highest currents.
import test_tabs { css, open_tab }
import ./helpers { bill_lines, drop_logs, figure, open_logs, point, remainder, set }

with test_tabs

// The phone sleeps at 4 mA for 1,000 s, and is then held awake at 40 mA for 4,000 s. Twenty tasks
// take turns to share a quarter of that with the lock, so each pays for 25 s of 36 mA.
test "a long wakelock with thousands of runs in it can be analyzed and explored" {
  set_time_limit(2m)
  readings = List.filled_by(100_001, i => "{i * 50},{if i < 20_000 { 4 } else { 40 }}")
  runs = List.filled_by(4000, i => "task{i % 20},{1_000_000 + i * 1000},{1_000_250 + i * 1000},no")
  tab = open_tab("/")
  tab.resize(1440, 1000)
  drop_logs(tab, "time_ms,mA\n{readings.join("\n")}", "lock,1000000,5000000,no\n{runs.join("\n")}")

  expect tab.texts(css(".ranking td:last-child"))[..3] == ["35.00", "0.25", "0.25"]
  expect remainder(tab) == ["5.56", "0.00", "45.56"]
  expect tab.texts(css(".lane-names li")).last() == "13 others"
  point(tab, 0.5)
  expect tab.count(css(".readout .swatch")) == 6

  // The other tasks and the two edges need 1,001.5 s of the lock's 4,000 s, and then 25 s less.
  set(tab, "Stop runs after T s, for lock", "0.001")
  expect tab.has_text(css(".estimate"), "saves 30 mAh")
  tab.type("Task to fix", "task1")
  set(tab, "Keep 1 run in N, for task1", "2")
  expect tab.has_text(css(".estimate"), "saves 30.2 mAh")
  expect tab.texts(css(".pace")) == ["100 of 200 runs remain, 40 s apart instead of 20 s."]
}

// Eight hours are 22,500 cycles of 1.28 s, and each has a pulse that draws 36 mA more for 30 ms.
// But in one cycle of every 180 a keepalive draws 200 mA more for half a second instead.
test "a whole night of paging leaves just the real wake-ups" {
  set_time_limit(2m)
  cycles = List.filled_by(22_500, i => {
    (length, current) = if i % 180 == 0 { (500, 204) } else { (30, 40) }
    "{i * 1280},{current}\n{i * 1280 + length},4"
  })

  runs = List.filled_by(125, i => "keepalive,{i * 230_400},{i * 230_400 + 500},no")
  tab = open_tab("/")
  drop_logs(tab, "time_ms,mA\n{cycles.join("\n")}\n28800000,4", runs.join("\n"))
  expect figure(tab, "Wake-ups") == "22,500"
  expect remainder(tab) == ["32.00", "6.71", "42.18"]
  set(tab, "Paging up to, ms", "30")
  expect figure(tab, "Wake-ups") == "125" and tab.is_visible("22,375 pulses")
  expect remainder(tab) == ["32.00", "6.71", "0.00", "42.18"]
}

// After ten hours at nothing, the phone draws 10 A for the rest of a week, which is 1,580,000 mAh.
// That's over half of what an Int can hold, so no view may multiply a charge. The zeros are taken
// for a dropout, unless a task is logged for the rest or a level of 0 is typed.
const heaviest_log = "0,0\n36000,10000\n604800,10000"

test "the most current for the longest time is billed, and its saving is shown" {
  tab = open_logs(heaviest_log, "heater,36000,604800,no")
  expect bill_lines(tab) == ["heater | – | no limit | 1,580,000.00", "0.00", "0.00", "1,580,000.00"]
  expect tab.texts(css(".verdict p")) == [
    "heater used 100% of the night's charge.",
    "Without it, standby would go from 0.43 h to no limit.",
  ]
  set(tab, "Keep 1 run in N, for heater", "1000000")
  set(tab, "Release the radio after T s", "604800")
  set(tab, "Stop runs after T s, for heater", "604800")
  expect tab.has_text(css(".estimate"), "saves 0 nAh")
  expect tab.texts(css(".pace")) == ["1 of 1 run remains."]
  set(tab, "Stop runs after T s, for heater", "0.001")
  expect tab.has_text(css(".estimate"), "saves 1,579,994 mAh")
}

test "the most current for the longest time can be pointed at, if it's unexplained" {
  tab = open_logs(heaviest_log, "")
  tab.resize(1440, 1000)
  set(tab, "Sleeping level, mA", "0")
  point(tab, 0.5)
  expect tab.texts(css(".readout p"))[1..] == ["10 A", "unexplained"]
}

test "the most current for the longest time can be nearly all in radio tails" {
  tab = open_tab("/")
  tab.resize(1440, 1000)
  pings = List.filled_by(57, i => "ping,{36_000 + i * 10_000},{36_001 + i * 10_000},yes")
  drop_logs(tab, heaviest_log, pings.join("\n"))
  set(tab, "Sleeping level, mA", "0")
  set(tab, "Usual radio tail, s", "10000")
  expect tab.texts(css(".finding"))
    == ["ping used 100% of the night's charge, mostly in radio tails."]
}
