// The bill, its hours of standby and its CSV.
import test_tabs { css, open_tab }
import ./helpers {
  all_figures, bill_lines, csv_rows, figure, open_example, open_logs, remainder, set, usual_current,
  usual_task,
}

with test_tabs

// In milliampere-seconds, of which 3.6 make a microampere-hour:
// - mail-sync: 2.5 waking, 550 work and 160 tail, and then 5, 400 and 400 alone, which is 1,517.5
// - weather: 2.5 waking, 350 work and 240 tail, which is 592.5
// - wifi-scan: 360. Sleep: 480. Unexplained: 70. In all 3,020, or 25.17 mA for 120 s.
// Removing mail-sync saves 805 and, in the shared wake-up, 220 from 20.9 s to 22 s. Removing
// weather saves 40, from 33 s to 34 s. Standby is 480,000 hours divided by what's left.
test "the example's bill matches one that's worked out by hand" {
  tab = open_example()
  expect bill_lines(tab) == [
    "mail-sync | 37% | +81.7 h | 421.53",
    "weather | 41% | +2.13 h | 164.58",
    "wifi-scan | – | +21.5 h | 100.00",
    "133.33",
    "19.45",
    "838.89",
  ]
  expect tab.is_visible("Measured, in µAh")
  expect all_figures(tab) == ["25.2 mA", "4 mA", "4", "32.2 s", "159 h"]
  expect tab.texts(css(".finding")) == ["mail-sync used 50% of the night's charge."]
  expect tab.texts(css(".advice")) == ["Without it, standby would go from 159 h to 241 h."]
}

test "the README's two logs give the bill that it shows" {
  tab = open_logs(
    "time_s,current_mA / 0,4 / 20,204 / 23,44 / 33,4 / 90,94 / 94,4 / 120,4",
    "task,start,end,radio / mail-sync,20,23,yes / wifi-scan,90,94,no",
  )
  expect bill_lines(tab) == [
    "mail-sync | 40% | +311 h | 277.78",
    "wifi-scan | – | +63.5 h | 100.00",
    "133.33",
    "0.00",
    "511.11",
  ]
  expect figure(tab, "Standby at this rate") == "261 h"
}

test "the figures on a generated night add up to the last digit" {
  tab = open_tab("/")
  amounts = tab.texts(css(".ranking td:last-child, .remainder dd"))
  hundredths = amounts.map(text => text.replace(".", "").to_int() else panic("not a number"))
  expect hundredths.size == 9 and hundredths[..8].sum() == hundredths[8]
  expect tab.has_text(css(".finding"), "of the night's charge, mostly in radio tails.")
}

test "with no task log, every wake-up is unexplained" {
  tab = open_logs("0,4\n50,44\n60,4\n100,4", "")
  expect tab.is_visible("No task used any charge here.")
  expect remainder(tab) == ["111.11", "111.11", "222.22"]
  expect tab.has_text(css(".finding"), "50% of the night's charge is unexplained")
}

test "a phone that draws nothing has no limit to its standby" {
  tab = open_logs("0,0\n100,0", "a,1,2")
  expect all_figures(tab) == ["0 µA", "0 µA", "0", "none", "no limit"]
  expect tab.is_visible("The phone drew only its sleeping current.")
}

test "the download has the figures that are on the page" {
  tab = open_example()
  expect csv_rows(tab) == [
    "payer,charge_uAh,standby_hours_gained",
    "mail-sync,421.53,81.66",
    "weather,164.58,2.13",
    "wifi-scan,100.00,21.51",
    "sleeping drain,133.33,",
    "unexplained,19.45,",
    "measured,838.89,",
  ]
}

test "the download quotes a name with a comma, and says if a gain has no limit" {
  tab = open_logs("0,0 / 60,36 / 70,0 / 120,0", `"sync, full",60,70,no`)
  expect csv_rows(tab) == [
    "payer,charge_uAh,standby_hours_gained",
    `"sync, full",100.00,no limit`,
    "sleeping drain,0.00,",
    "unexplained,0.00,",
    "measured,100.00,",
  ]
}

test "the ranking shows the whole of a long name" {
  tab = open_logs("0,4\n20,90\n30,4\n60,4", "com.google.android.gms/.gcm.HeartbeatAlarm,20,30")
  tab.resize(1440, 1000)
  expect not tab.overflows_horizontally(css(".payer .name"))
}

test "neither table cuts off a long name, on any size of screen" {
  set_time_limit(2m)
  names = ["x", "word ", "com.app/"].map(piece => piece.repeat(100 / piece.size))
  tab = open_logs("0,4\n20,90\n30,4\n60,4", names.map(name => "{name},20,30").join("\n"))
  for width in [360, 800, 1440] {
    tab.resize(width, 1000)
    expect not tab.overflows_horizontally(css("html, .payer .name, .task-names"))
  }
}

test "the battery's capacity scales the hours, is kept, and can't be zero" {
  tab = open_example()
  tab.type("Battery capacity in mAh", "2000")
  tab.press("enter")
  expect figure(tab, "Standby at this rate") == "79.5 h"
  expect tab.texts(css(".ranking .gain"))[0] == "+40.8 h"
  tab.type("Battery capacity in mAh", "0")
  tab.press("enter")
  expect figure(tab, "Standby at this rate") == "79.5 h"
  tab.reload()
  expect tab.value("Battery capacity in mAh") == "2000"
}

test "the battery may have 100,000 mAh, and no more" {
  tab = open_logs(usual_current, usual_task)
  for typed in ["100000", "100001"] {
    set(tab, "Battery capacity in mAh", typed)
    expect figure(tab, "Standby at this rate") == "8,108 h"
    expect bill_lines(tab)[0] == "mail | 40% | +16,892 h | 277.78"
  }
}
