import ../rules/examples { local, trace_of }

test "each band grows by what was used, and together they reach the top" {
  night = Night(trace_of([(2000, 10), (2000, 90)]), [local("a", 2000, 4000)])
  expect layers(night, Palette(night), 2) == [
    Layer { paint: :sleep, path: "M0 1000L1 900L2 800L2 1000L1 1000L0 1000z" },
    Layer { paint: :task(0, :work), path: "M0 1000L1 900L2 0L2 800L1 900L0 1000z" },
  ]
}
