import test_tabs { css, open_tab, role }
import ./helpers { bill_lines, open_example, open_logs, paste_logs, time_labels }

with test_tabs

test "the example opens in place of the generated night" {
  tab = open_example()
  expect not tab.is_visible(css("dialog")) and tab.texts(css("#nights")) == ["Your logs"]
  expect time_labels(tab) == ["00:00:00", "00:00:30", "00:01:00", "00:01:30"]
}

test "a mistake is shown by its field, and leaves the open night alone" {
  tab = open_logs("0,4\n60,4", "a,1,2\nb,9,3")
  expect tab.texts(role(:alert)) == ["Line 2: it ends before it starts."]
  expect tab.texts(css(".log:last-child [role=alert]")).size == 1
  tab.click("Cancel")
  expect tab.texts(css("#nights")) == ["A chatty messenger"]

  tab.click("Paste logs")
  expect tab.value("Task activity") == "a,1,2\nb,9,3" and not tab.is_visible("Fill in an example")
  tab.type("Task activity", "")
  tab.click("Analyze")
  expect tab.texts(css("#nights")) == ["Your logs"]
}

test "an empty form says what's missing" {
  tab = open_logs("", "")
  expect tab.texts(role(:alert)) == ["It needs at least two readings."]
}

test "a long file is summed up, and can be analyzed" {
  tab = open_tab("/")
  tab.add_file("night.csv", "text/csv", List.filled_by(30_001, i => "{i},4.25").join("\n").bytes)
  tab.click("Paste logs")
  tab.drop_files(css(".log:first-child"), ["night.csv"])
  expect tab.is_visible("30,001 lines, which is too many to show.")
  tab.click("Analyze")
  expect tab.value("to") == "08:20:00.000"
}

// The meter reads three times in the scan's second, at 204 mA on average.
test "a scan counts if its readings share one time, or if both corners of its step are logged" {
  tab = open_tab("/")
  for rows in ["20,304\n20,304\n20,4\n21,4", "20,4\n20,204\n21,204\n21,4"] {
    paste_logs(tab, "0,4\n{rows}\n120,4", "scan,20,21,no")
    expect bill_lines(tab) == ["scan | – | +294 h | 55.56", "133.33", "0.00", "188.89"]
  }
}

test "the dialog says that # begins a comment" {
  tab = open_tab("/")
  tab.click("Paste logs")
  expect tab.has_text(css("dialog"), "A line that begins with # is a comment.")
}
