// A rise that stays under the threshold is billed as sleep, so the summary has to point it out.
import test_tabs { BrowserTab, css, open_tab }
import ./steps { bill_lines, paste_logs, set }

with test_tabs

// A sensor adds 3 mA for three hours, which is 9 of the night's 41.28 mAh. Mail syncs once.
fn open_sensor_night() -> BrowserTab {
  tab = open_tab("/")
  paste_logs(
    tab,
    "0,4\n20,204\n23,44\n33,4\n7200,7\n18000,4\n28800,4",
    "mail,20,23,yes\nsensor,7200,18000,no",
  )
  tab
}

test "a light drain is pointed out beside a culprit, until the threshold is lowered" {
  tab = open_sensor_night()
  expect bill_lines(tab) == ["mail | 40% | +5.25 h | 0.28", "41.00", "0.00", "41.28"]
  expect tab.texts(css(".summary p")) == [
    "mail used 1% of the night's charge.",
    "Without it, standby would go from 775 h to 780 h.",
    "22% of the night's charge is above the sleeping level. It counts as sleep unless you lower the threshold under Detection.",
  ]
  set(tab, "Awake above, mA", "6")
  expect bill_lines(tab)[0] == "sensor | – | +216 h | 9.00"
  expect not tab.screen().contains("above the sleeping level")
}
