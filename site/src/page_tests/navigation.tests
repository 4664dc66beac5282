// Selecting, zooming, and going to a wake-up from the chart or the list.
import test_tabs { BrowserTab, css, open_tab }
import ./helpers {
  all_figures, bill_lines, chart_top, open_example, paste_logs, point, select, selection,
  time_labels, view_width,
}

with test_tabs

const everything = "00:00:00.000 to 00:02:00.000"

fn drag_to(tab: BrowserTab, from: F64, to: F64) {
  point(tab, from)
  tab.pointer_down()
  point(tab, to)
}

// From 32 s to 34 s the tail draws 40 mA above sleep. It's shared until 33 s, and then weather's.
test "a selection has its own bill, down to a shared tail" {
  tab = open_example()
  select(tab, "00:00:32", "00:00:34")
  expect bill_lines(tab) == [
    "weather | 100% | +75.8 h | 16.67",
    "mail-sync | 100% | +0 h | 5.55",
    "2.22",
    "0.00",
    "24.44",
  ]
  expect all_figures(tab) == ["44 mA", "4 mA", "1", "2 s", "90.9 h"]
  tab.click("Clear the selection")
  expect selection(tab) == everything and bill_lines(tab).last() == "838.89"
}

test "a time that's mistyped, or that selects nothing, is turned down" {
  tab = open_example()
  select(tab, "soon", "00:00:00")
  expect tab.has_text(css(".toasts"), "Write a time as")
  expect tab.has_text(css(".toasts"), "That would leave nothing selected.")
  expect selection(tab) == everything
}

test "a typed time of day may be after midnight, or outside the night" {
  tab = open_tab("/")
  select(tab, "22:00", "01:30")
  expect selection(tab) == "23:00:00.000 to 01:30:00.000" and tab.is_visible("2 h 30 min")
}

test "dragging backward selects, and the bill follows before it's let go" {
  tab = open_example()
  drag_to(tab, 0.82, 0.7)
  expect tab.texts(css(".payer .name")) == ["wifi-scan"]
  tab.pointer_up()
  expect tab.value("From") < "00:01:25" and tab.value("From") > "00:01:23"
  expect tab.value("to").starts_with("00:01:38")
}

test "Escape abandons a drag, and keeps the selection from before it" {
  tab = open_example()
  select(tab, "00:00:10", "00:00:40")
  drag_to(tab, 0.6, 0.8)
  tab.press("escape")
  point(tab, 0.9)
  tab.pointer_up()
  expect selection(tab) == "00:00:10.000 to 00:00:40.000"
  tab.press("escape")
  expect selection(tab) == everything
}

test "a click opens a wake-up with its tail, and one on sleep clears it" {
  tab = open_example()
  drag_to(tab, 0.55, 0.55)
  tab.pointer_up()
  expect selection(tab) == "00:00:59.900 to 00:01:12.000" and view_width(tab) == "15.1 s"
  drag_to(tab, 0.03, 0.03)
  tab.pointer_up()
  expect selection(tab) == everything
}

test "stepping visits each wake-up once, however fast it's done" {
  tab = open_example()
  starts = List.filled_by(4, _ => {
    tab.click("Next wake-up")
    tab.value("From")
  })

  expect starts == ["00:00:19.900", "00:00:59.900", "00:01:30.000", "00:01:45.000"]
  expect tab.is_disabled("Next wake-up")
  tab.press("p")
  expect selection(tab) == "00:01:30.000 to 00:01:34.000"
}

test "the keys zoom from hours to milliseconds and back" {
  set_time_limit(2m)
  tab = open_tab("/")
  tab.resize(1440, 1000)
  expect view_width(tab) == "8 h" and tab.is_disabled("Zoom out")
  tab.key_down("shift")
  tab.key_down("+")
  tab.key_up("+")
  tab.key_up("shift")
  expect view_width(tab) == "2 h 40 min"
  for _ in 0..14 { tab.press("=") }
  expect view_width(tab) == "5 ms" and time_labels(tab).has("03:00:00.001")
  tab.press("0")
  expect view_width(tab) == "8 h"
}

test "the wheel zooms, and the pan tool moves the view without selecting" {
  tab = open_example()
  tab.scroll_by(css("#stage"), 0, -300)
  expect view_width(tab) != "2 min"
  tab.click("Pan")
  drag_to(tab, 0.1, 0.95)
  tab.pointer_up()
  expect selection(tab) == everything and time_labels(tab).first() == "00:00:00"
}

test "opening another night in the middle of a flight shows all of it" {
  tab = open_tab("/")
  tab.click("Previous wake-up")
  paste_logs(tab, "0,4\n120,4", "")
  expect view_width(tab) == "2 min" and selection(tab) == everything
}

test "dragging along the overview moves the view, until it's let go" {
  tab = open_example()
  width = tab.bounding_box(css(".overview")).width
  expect tab.texts(css(".overview-label b")) == ["839 µAh"]
  tab.point_at(css(".overview"), width / 2.0, 20.0)
  tab.pointer_down()
  expect view_width(tab) == "15 s" and time_labels(tab).has("00:01:00")
  tab.point_at(css(".overview"), width - 1.0, 20.0)
  tab.pointer_up()
  tab.point_at(css(".overview"), 5.0, 20.0)
  tab.press("s")
  expect selection(tab) == "00:01:45.000 to 00:02:00.000"
}

test "a later selection can be typed over an earlier one" {
  tab = open_example()
  select(tab, "00:00:10", "00:00:20")
  select(tab, "00:01:00", "00:01:10")
  expect selection(tab) == "00:01:00.000 to 00:01:10.000"
}

test "a second finger turns a selection into a pinch" {
  tab = open_example()
  tab.finger_down(css("#stage"), 300.0, 60.0)
  tab.finger_move(css("#stage"), 350.0, 60.0)
  expect selection(tab) != everything
  tab.finger_down(css("#stage"), 400.0, 60.0, finger: 2)
  tab.finger_move(css("#stage"), 450.0, 60.0, finger: 2)
  tab.finger_up(finger: 2)
  tab.finger_up()
  expect selection(tab) == everything and view_width(tab) == "1 min"
}

test "the chart stays where it is as the summary changes" {
  set_time_limit(2m)
  tab = open_tab("/")
  for width in [390, 1280] {
    tab.resize(width, 800)
    top = chart_top(tab)
    select(tab, "23:00:00", "23:00:10")
    expect tab.is_visible("The phone drew only its sleeping current.")
    expect chart_top(tab) == top
    tab.reload()
  }
}

test "the arrow keys pan by a quarter of the view" {
  tab = open_example()
  for key in ["=", "left", "left", "right", "s"] { tab.press(key) }
  expect selection(tab) == "00:00:30.000 to 00:01:10.000"
}

fn column(tab: BrowserTab, number: Int) -> List<Text> {
  tab.texts(css(".wake-ups tbody td:nth-child({number})"))
}

test "the wake-ups are listed by cost, with their tasks and tails" {
  tab = open_example()
  expect column(tab, 1) == ["00:00:19", "00:00:59", "00:01:30", "00:01:45"]
  expect tab.texts(css(".task-names span"))
    == ["mail-sync", "weather", "mail-sync", "wifi-scan", "nothing logged"]
  expect column(tab, 3) == ["15.1 s", "12.1 s", "4 s", "1 s"]
  expect column(tab, 4) == ["10 s", "10 s", "–", "–"]
  expect column(tab, 5) == ["363 µAh", "224 µAh", "100 µAh", "19.4 µAh"]
  tab.click("Awake for")
  expect column(tab, 3) == ["1 s", "4 s", "12.1 s", "15.1 s"]
}

test "a wake-up in the list opens on the chart" {
  tab = open_example()
  tab.click(css(".wake-ups button", text: "00:01:30"))
  expect selection(tab) == "00:01:30.000 to 00:01:34.000" and view_width(tab) == "5 s"
}
