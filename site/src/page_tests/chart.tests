// What the chart, its lanes and the bill's bars draw.
import test_tabs { BrowserTab, css }
import ./helpers { open_example, point, seconds_marked, select, set, view_width }

with test_tabs

test "the lanes show each wake-up, run and tail where it happened" {
  tab = open_example()
  expect tab.texts(css(".lane-names li")) == ["wake-ups", "mail-sync", "weather", "wifi-scan"]
  expect seconds_marked(tab, ".lane.awake path") == [20, 35, 60, 72, 90, 94, 105, 106]
  expect seconds_marked(tab, ".lane.task-0 .work") == [20, 23, 60, 62]
  expect seconds_marked(tab, ".lane.task-0 .tail") == [23, 33, 62, 72]
  expect seconds_marked(tab, ".lane.task-1 .tail") == [25, 35]
}

test "the lane of wake-ups leaves out a paging pulse" {
  tab = open_example()
  set(tab, "Paging up to, ms", "1000")
  expect seconds_marked(tab, ".lane.awake path") == [20, 35, 60, 72, 90, 94]
}

test "the readout says what's under the pointer" {
  tab = open_example()
  readouts = [22.5, 30.0, 45.0, 105.5].map(seconds => {
    point(tab, seconds / 120.0)
    tab.texts(css(".readout p"))[1..].join(", ")
  })

  expect readouts == [
    "304 mA, mail-sync: work, weather: work",
    "44 mA, mail-sync: radio tail, weather: radio tail",
    "4 mA, sleeping drain",
    "74 mA, unexplained",
  ]
  tab.hover("Paste logs")
  expect tab.count(css(".readout")) == 0
}

test "the linear scale fits what's in view" {
  tab = open_example()
  expect tab.texts(css(".current-labels span")) == ["3 mA", "10 mA", "30 mA", "100 mA", "300 mA"]
  tab.click("Linear")
  expect tab.texts(css(".current-labels span")) == ["100 mA", "200 mA", "300 mA"]
}

// How wide one element is, as a percentage of another.
fn percent_wide(tab: BrowserTab, part: Str, whole: Str) -> F64 {
  (100.0 * tab.bounding_box(css(part)).width / tab.bounding_box(css(whole)).width).round()
}

// The sums are in bill.tests.
test "the bill's bars are in proportion to the charges" {
  tab = open_example()
  parts = [".task-0", ".task-1", ".task-2", ".sleep", ".unexplained"]
  expect parts.map(part => percent_wide(tab, ".sum-bar {part}", ".sum-bar"))
    == [50.0, 20.0, 12.0, 16.0, 2.0]
  expect percent_wide(tab, ".payer.task-1 .meter", ".payer.task-0 .meter") == 39.0
  expect percent_wide(tab, ".payer.task-0 .tail", ".payer.task-0 .meter") == 37.0
  tab.click("Remove mail-sync")
  expect percent_wide(tab, ".estimate .gained", ".estimate .sum-bar") == 34.0
}

test "the selection, the view and the threshold are marked in the right places" {
  tab = open_example()
  tab.click("Linear")
  threshold = tab.attribute(css(".threshold"), "y1")?.to_float() else panic("it has a height")
  expect (threshold - 1000.0 * (1.0 - 8.0 / 334.4)).abs() < 0.01

  select(tab, "00:00:30", "00:01:18")
  (stage, marker) = (tab.bounding_box(css("#stage")), tab.bounding_box(css("#stage .marker")))
  expect ((marker.x - stage.x) / stage.width - 0.25).abs() < 0.01
  expect percent_wide(tab, "#stage .marker", "#stage") == 40.0
  tab.click("Zoom to the selection")
  expect view_width(tab) == "1 min"
  expect percent_wide(tab, ".overview .marker", ".overview") == 50.0
}

test "the lanes show which runs are dropped or stopped, and the tails as they were" {
  tab = open_example()
  set(tab, "Keep 1 run in N, for mail-sync", "2")
  expect tab.is_visible("run dropped") and not tab.is_visible("run stopped")
  set(tab, "Stop runs after T s, for mail-sync", "1")
  tab.click("Remove wifi-scan")
  expect tab.is_visible("run stopped") and tab.is_visible("would be saved")
  expect seconds_marked(tab, ".lane.task-0 .work") == [20, 21]
  expect seconds_marked(tab, ".lane.task-0 .cut-off") == [21, 23]
  expect seconds_marked(tab, ".lane.task-0 .dropped") == [60, 62]
  expect seconds_marked(tab, ".lane.task-0 .tail") == [23, 33, 62, 72]
  expect seconds_marked(tab, ".lane.task-1 .work") == [22, 25]
  expect seconds_marked(tab, ".lane.task-2 .dropped") == [90, 94]
  tab.click("Put them back")
  expect seconds_marked(tab, ".lane.task-0 .work") == [20, 23, 60, 62]
  expect tab.attribute(css(".lane.task-0 .dropped"), "d") == ""
    and not tab.is_visible("run dropped")
}

// The wake-up from 105 s to 106 s has nothing logged, and is just short enough to be a pulse.
test "paging is drawn in its own color wherever the bill's parts are" {
  tab = open_example()
  columns = tab.attribute(css(".current .unexplained"), "d")
  set(tab, "Paging up to, ms", "1000")
  expect tab.attribute(css(".current .paging"), "d") == columns
  expect tab.count(css(".overview .paging")) == 1 and tab.count(css("path.unexplained")) == 0
  expect [".paging", ".unexplained"].map(part => percent_wide(tab, ".sum-bar {part}", ".sum-bar"))
    == [2.0, 0.0]
  expect tab.texts(css(".legend .paging")) == ["paging"]
  point(tab, 105.5 / 120.0)
  expect tab.texts(css(".readout p"))[1..] == ["74 mA", "paging"]
}
