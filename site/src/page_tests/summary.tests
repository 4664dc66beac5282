// The summary's finding, and its remark on a light drain: a rise that stays under the threshold.
import test_tabs { BrowserTab, css, open_tab }
import ./helpers {
  bill_lines, chart_top, open_example, open_logs, paste_logs, point, remainder, select, set,
}

with test_tabs

test "the summary says when removing the costliest task wouldn't help much, and why" {
  tab = open_example()
  select(tab, "00:00:10", "00:00:40")
  expect tab.texts(css(".verdict p")) == [
    "mail-sync used 50% of the selection's charge.",
    "Removing it alone saves less than half of that, since it shares its time awake with weather.",
  ]
}

// "a" and "b" hold the phone awake together for an hour. "c" meets "a" twice, for a second.
test "the summary names the task that stands in the way of the saving" {
  tab = open_logs(
    "0,4\n100,100\n3700,4\n4000,100\n4001,4\n5000,100\n5001,4\n9000,4",
    "a,100,3700,no\nb,100,3700,no\na,4000,4001,no\nc,4000,4001,no\na,5000,5001,no\nc,5000,5001,no",
  )
  expect tab.texts(css(".advice"))
    == ["Removing it alone saves less than half of that, since it shares its time awake with b."]
}

test "whatever hides a rise, the summary clears only a selection that's near the sleeping level" {
  set_time_limit(2m)
  currents: List<Text> = ["4", "3.9", "4.4", "4.5", "7.9", "90"]
  tab = open_logs(List.filled_by(7, i => "{i * 60},{currents[i % 6]}").join("\n"), "")
  tab.type("Sleeping level, mA", "4")
  tab.type("Awake above, mA", "100")
  for i in 0..6 {
    select(tab, "00:0{i}", "00:0{i + 1}")
    expect tab.is_visible("The phone drew only its sleeping current.") == (i < 3)
  }
}

// A sensor adds 3 mA for three hours, which is 9 of the night's 41.28 mAh. Mail syncs once.
fn open_sensor_night() -> BrowserTab {
  tab = open_logs(
    "0,4\n20,204\n23,44\n33,4\n7200,7\n18000,4\n28800,4",
    "mail,20,23,yes\nsensor,7200,18000,no",
  )
  tab
}

test "a light drain is pointed out beside a culprit, until the threshold is lowered" {
  tab = open_sensor_night()
  expect bill_lines(tab) == ["mail | 40% | +5.25 h | 0.28", "41.00", "0.00", "41.28"]
  expect tab.texts(css(".summary p")) == [
    "mail used 1% of the night's charge.",
    "Without it, standby would go from 775 h to 780 h.",
    "22% of the night's charge is above the sleeping level. It counts as sleep unless you lower the threshold under Detection.",
  ]
  set(tab, "Awake above, mA", "6")
  expect bill_lines(tab)[0] == "sensor | – | +216 h | 9.00"
  expect not tab.screen().contains("above the sleeping level")
}

// A sensor adds 3.9 mA for seven hours, which is 27.3 of the night's 59.3 mAh.
test "on a night with no wake-up, a light drain is pointed out and the clocks aren't blamed" {
  tab = open_logs("0,4\n3600,7.9\n28800,4", "sensor,3600,28800,no")
  expect remainder(tab) == ["59.30", "0.00", "59.30"]
  expect tab.texts(css(".summary p")) == tab.texts(css(".verdict p"))
  expect tab.texts(css(".verdict p")) == [
    "46% of the night's charge is above the sleeping level.",
    "It counts as sleep unless you lower the threshold under Detection.",
  ]
  expect not tab.screen().contains("clock")
}

// `burst` is the charge of a wake-up at 20 s, in mAs.
table Finding | burst: Int | tasks: Str      | words: Str {
  culprit     | 900        | "scan,20,21,no" | "scan used"
  unexplained | 900        | ""              | "is unexplained"
  doubt       | 0          | "lock,0,900,no" | "can't settle"
  nothing     | 0          | ""              | ""
}

// The phone sleeps at 4 mA for 900 s, and draws `rise` µA more from 100 s to 300 s. That's just a
// tenth of the night's charge at 2,000 µA, or with the burst at 2,500 µA.
test "whatever else it finds, the summary says once if over a tenth is hidden in sleep" {
  set_time_limit(4m)
  finding = each(Finding.all)
  tab = open_tab("/")
  for rise in [900, 2000, 2001, 2500, 2501, 3900] {
    current = "0,4000\n20,{4000 + finding.burst * 1000}\n21,4000\n100,{4000 + rise}\n300,4000"
    paste_logs(tab, "s,uA\n{current}\n900,4000", finding.tasks)
    for seconds in [900, 300] {
      if seconds == 300 { select(tab, "00:00", "00:05") }
      hidden = 200 * rise
      measured = 4000 * seconds + finding.burst * 1000 + hidden
      whose = if seconds == 900 { "night's" } else { "selection's" }
      remark = "{(200 * hidden + measured) / (2 * measured)}% of the {whose} charge is above the"
      (said, is_due) = (tab.texts(css(".summary p")), hidden * 10 > measured)
      expect said[0].contains(finding.words)
      expect said.count(it => it.contains("above the sleeping level")) == Int(is_due)
      expect said.any(it => it.starts_with(remark)) == is_due
      expect said.count(it => it.contains("counts as sleep unless")) == Int(is_due)
      expect said[0].contains("only its sleeping") == (finding == :nothing and not is_due)
    }
  }
}

test "the remark shows in full, and the chart stays where it is as it comes and goes" {
  set_time_limit(2m)
  tab = open_sensor_night()
  for width in [641, 1152, 1280] {
    tab.resize(width, 800)
    tops = ["01:00", "06:00"].map(end => {
      select(tab, "00:00", end)
      expect tab.count(css(".remark p")) == Int(end == "06:00")
      chart_top(tab)
    })

    expect tops[0] == tops[1] and not tab.overflows_horizontally(css("html, .remark p"))
  }
}

// Drags from near the chart's left edge, and then on to each fraction of its width.
fn expect_still_during_drag(tab: BrowserTab, fractions: [F64]) {
  top = chart_top(tab)
  point(tab, 0.01)
  tab.pointer_down()
  for fraction in fractions {
    point(tab, fraction)
    expect chart_top(tab) == top
  }

  tab.pointer_up()
}

// A selection that ends at 0.1 has no remark, and one that ends at 0.75 has.
test "a phone has no hole where the remark would be, and the chart keeps still during a drag" {
  set_time_limit(2m)
  tab = open_logs("0,4\n1000,204\n1003,44\n1013,4\n7200,7\n18000,4\n28800,4", "mail,1000,1003,yes")
  for (width, height) in [(320, 800), (390, 800), (844, 390)] {
    tab.resize(width, height)
    expect_still_during_drag(tab, [0.75, 0.1])
    (verdict, figures) = (tab.bounding_box(css(".verdict")), tab.bounding_box(css(".figures")))
    expect not tab.is_visible(css(".remark p")) and figures.y - verdict.y - verdict.height <= 12.0

    expect_still_during_drag(tab, [0.75, 0.1, 0.75])
    expect tab.is_visible(css(".remark p"))
      and not tab.overflows_horizontally(css("html, .remark p"))
  }
}
