import ../rules/examples { local, trace_of }
import ../rules/night { Settings }
import ../rules/span { second }

test "each band grows by what was used, and together they reach the top" {
  night = Night(trace_of([(2000, 10), (2000, 90)]), [local("a", 2000, 4000)])
  expect layers(night, Palette(night), 2) == [
    Layer { paint: :sleep, path: "M0 1000L1 900L2 800L2 1000L1 1000L0 1000z" },
    Layer { paint: :task(0, :work), path: "M0 1000L1 900L2 0L2 800L1 900L0 1000z" },
  ]
}

test "paging has a band of its own, under what's unexplained" {
  trace = trace_of([(1000, 30), (1000, 10), (2000, 30)])
  night = Night(trace, [], settings: Settings { sleeping: 10_000, longest_pulse: second })
  expect layers(night, Palette(night), 2) == [
    Layer { paint: :sleep, path: "M0 1000L1 800L2 600L2 1000L1 1000L0 1000z" },
    Layer { paint: :paging, path: "M0 1000L1 600L2 400L2 600L1 800L0 1000z" },
    Layer { paint: :unexplained, path: "M0 1000L1 600L2 0L2 400L1 600L0 1000z" },
  ]
}
