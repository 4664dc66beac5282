// What the page tests share: ways to open a night, to act on the page and to read it back.
import test_tabs { BrowserTab, css, open_tab, wait }

// The phone sleeps at 4 mA for two minutes, but for 3 s of mail's work and a tail of 10 s.
pub const usual_current = "0,4 / 20,204 / 23,44 / 33,4 / 120,4"
pub const usual_task = "mail,20,23,yes"

// The example is two minutes of a phone that sleeps at 4 mA, in which:
// - mail-sync works from 20 s to 23 s and weather from 22 s to 25 s, and their tail ends at 35 s
// - mail-sync works alone from 60 s to 62 s, and its tail ends at 72 s
// - wifi-scan works from 90 s to 94 s, without the radio
// - something that isn't logged wakes the phone from 105 s to 106 s
pub fn open_example() -> BrowserTab {
  tab = open_tab("/")
  tab.resize(1440, 1000)
  tab.click("Paste logs")
  tab.click("Fill in an example")
  tab.click("Analyze")
  tab
}

pub fn open_logs(current: Str, tasks: Str) -> BrowserTab {
  tab = open_tab("/")
  paste_logs(tab, current, tasks)
  tab
}

// A slash between spaces stands for a new line.
pub fn paste_logs(tab: BrowserTab, current: Str, tasks: Str) {
  tab.click("Paste logs")
  tab.type("Measured current", current.replace(" / ", "\n"))
  tab.type("Task activity", tasks.replace(" / ", "\n"))
  tab.click("Analyze")
}

// Long logs are dropped in as files, since typing them is slow.
pub fn drop_logs(tab: BrowserTab, current: Str, tasks: Str) {
  tab.add_file("current.csv", "text/csv", current.bytes)
  tab.add_file("tasks.csv", "text/csv", tasks.bytes)
  tab.click("Paste logs")
  tab.drop_files(css(".log:first-child"), ["current.csv"])
  tab.drop_files(css(".log:last-child"), ["tasks.csv"])
  tab.click("Analyze")
}

pub fn set(tab: BrowserTab, label: Str, value: Str) {
  tab.type(label, value)
  tab.press("enter")
}

pub fn time_labels(tab: BrowserTab) -> List<Text> { tab.texts(css(".scope .time-labels span")) }

// The ranking's rows, and then the lines below it.
pub fn bill_lines(tab: BrowserTab) -> List<Text> {
  rows = tab.texts(css(".ranking tbody td")).chunks(4).map(cells => cells.join(" | "))
  rows + remainder(tab)
}

// The lines below the ranking: sleeping drain, any paging, what's unexplained and what's measured.
pub fn remainder(tab: BrowserTab) -> List<Text> { tab.texts(css(".remainder dd")) }

pub fn csv_rows(tab: BrowserTab) -> List<Text> {
  tab.click("Download as CSV")
  file = tab.downloads().last() else panic("nothing was downloaded")
  file.text().lines().map(row => Text(row))
}

// The change in standby with the fixes in force, and then what they save. It's blank with no fix.
pub fn estimate(tab: BrowserTab) -> Text { tab.texts(css(".estimate p")).join(" | ") }

pub fn what_it_saves(tab: BrowserTab) -> Text { tab.texts(css(".estimate .change ~ p")).join("") }

// The summary's average current, sleeping level, count of wake-ups, time awake and standby.
pub fn all_figures(tab: BrowserTab) -> List<Text> { tab.texts(css(".figures dd")) }

pub fn figure(tab: BrowserTab, label: Str) -> Text {
  at = tab.texts(css(".figures dt")).find(label) else panic("there's no such figure")
  all_figures(tab)[at]
}

// The sleeping level, the threshold and the number of wake-ups.
pub fn detected(tab: BrowserTab) -> (Text, Text?, Text) {
  threshold = tab.attribute("Awake above, mA", "placeholder")
  (figure(tab, "Sleeping level"), threshold, figure(tab, "Wake-ups"))
}

// Points at a fraction of the way across the chart.
pub fn point(tab: BrowserTab, fraction: F64) {
  tab.point_at(css("#stage"), fraction * tab.bounding_box(css("#stage")).width, 60.0)
}

pub fn selection(tab: BrowserTab) -> Text { "{tab.value("From")} to {tab.value("to")}" }

pub fn select(tab: BrowserTab, from: Str, to: Str) {
  tab.type("From", from)
  tab.press("enter")
  tab.type("to", to)
  tab.press("enter")
}

// How much time is in view, once any flight has landed.
pub fn view_width(tab: BrowserTab) -> Text {
  wait(600ms)
  tab.texts(css(".controls .width"))[0]
}

// The stretches that a lane's path covers, to the nearest second of a log of two minutes.
pub fn seconds_marked(tab: BrowserTab, path: Str) -> List<Int> {
  width = tab.bounding_box(css("#stage")).width.floor()
  outline = tab.attribute(css(path), "d") else panic("there's no such path")
  columns =
    outline.replace(" 0v1H", " ").replace("V0z", " ").replace("M", "").trim().split(' ').list()
  columns.map(
    x => ((x.to_float() else panic("not a number")) * 120.0 / width).round().to_int_clamped(0, 120)
  )
}

pub fn chart_top(tab: BrowserTab) -> F64 {
  tab.bounding_box(css("#stage")).y - tab.bounding_box(css(".bar")).y
}
