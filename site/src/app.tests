import test_tabs { css, open_tab }
import ./page_tests/helpers

with test_tabs

test "the page opens on a whole generated night" {
  tab = open_tab("/")
  times = tab.texts(css(".scope .time-labels span"))
  expect times.has("00:00") and times.has("06:00")
  expect tab.count(css(".current .task-0.tail")) == 1
}

test "the help lists the keys, which do nothing behind it" {
  tab = open_tab("/")
  tab.click("How it works")
  expect tab.has_text(css("dialog"), "Next wake-up")
  tab.press("n")
  tab.click("Close")
  expect tab.is_visible("whole night") and not tab.is_visible(css("dialog"))
}

test "the help opens at its top, on any size of screen" {
  set_time_limit(2m)
  tab = open_tab("/")
  for (width, height) in [(360, 740), (1280, 600), (1440, 1000)] {
    tab.resize(width, height)
    tab.click("How it works")
    heading = tab.bounding_box(css("dialog h2", text: "How the charge is shared out"))
    expect heading.y >= tab.bounding_box(css("dialog")).y
    tab.click("Close")
  }
}

test "choosing a story again gives another night of it" {
  tab = open_tab("/")
  totals = List.filled_by(2, _ => {
    tab.click(css("#nights"))
    tab.click("Generate a stuck wakelock")
    tab.texts(css(".total dd"))
  })

  expect totals[0] != totals[1] and tab.texts(css(".finding b")) == ["media-scanner"]
}

test "the page fits a phone" {
  tab = open_tab("/")
  tab.resize(360, 740)
  expect not tab.overflows_horizontally(css("html"))
}

test "random use never makes the page panic" {
  set_time_limit(4m)
  tab = helpers.open_example()
  tab.run_random_steps(60)
  expect tab.is_visible(css("h1"))
}
