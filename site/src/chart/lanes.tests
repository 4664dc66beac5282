import ../rules/examples { local, ms, radio, trace_of }

test "a lane has a task's work, and its tail as far as the end of the wake-up" {
  trace = trace_of([(2000, 4), (5000, 90), (3000, 4)])
  night = Night(trace, [radio("a", 2000, 4000), local("b", 3000, 3001), local("b", 9000, 12_000)])
  expect of(night, Palette(night), ms(0, 10_000), 10) == [
    Lane { hue: 0, work: "M2 0v1H4V0z", tails: "M4 0v1H7V0z" },
    Lane { hue: 1, work: "M3 0v1H4V0zM9 0v1H10V0z", tails: "" },
  ]
}

test "a tail is drawn from its run's end, even if its wake-up isn't in view yet" {
  night = Night(trace_of([(3000, 4), (5000, 90), (2000, 4)]), [radio("a", 1700, 2000)])
  expect of(night, Palette(night), ms(0, 10_000), 10)[0].tails == "M2 0v1H8V0z"
  expect of(night, Palette(night), ms(1500, 2500), 10)[0].tails == "M5 0v1H10V0z"
}

test "the tasks that have no color of their own share the last lane" {
  night =
    Night(trace_of([(20_000, 4)]), List.filled_by(11, i => local("t{i}", i * 1000, i * 1000 + 1)))
  all = of(night, Palette(night), ms(0, 20_000), 20)
  expect Palette(night).label(8) == "3 others"
  expect all.size == 9 and all[8] == Lane { hue: 8, work: "M8 0v1H11V0z", tails: "" }
}
