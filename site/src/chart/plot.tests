import ../rules/examples { local, ms, radio, trace_of }

test "a spike that's far narrower than a column still sets its height" {
  night = Night(trace_of([(5000, 4), (1, 504), (4999, 4)]), [])
  expect columns(night, ms(0, 10_000), 2).map(it => (it.peak, it.mean))
    == [(4000, 4000), (504_000, 4100)]
}

test "shared work is drawn in equal bands above the sleeping level, and a tail after it" {
  trace = trace_of([(2000, 10), (2000, 90), (2000, 50), (2000, 70)])
  night = Night(trace, [radio("a", 2000, 4000), local("b", 2000, 4000)])
  (all, scale) = (columns(night, ms(0, 6000), 3), Scale.linear(100_000))
  expect outline(all, scale) == "M0 900h1V100h1V500h1"
  expect layers(all, scale, 10_000, Palette(night)) == [
    Layer { paint: :sleep, path: "M0 900h1V1000h-1zM1 900h1V1000h-1zM2 900h1V1000h-1z" },
    Layer { paint: :task(0, :work), path: "M1 500h1V900h-1z" },
    Layer { paint: :task(1, :work), path: "M1 100h1V500h-1z" },
    Layer { paint: :task(0, :tail), path: "M2 500h1V900h-1z" },
  ]
}

test "a column is shaded from the top, by as much of its excess as would be saved" {
  night = Night(trace_of([(2000, 10), (2000, 90), (2000, 10)]), [])
  all = columns(night, ms(0, 6000), 3)
  expect savings(night, [ms(2000, 2250), ms(3750, 4000)], all, Scale.linear(100_000))
    == "M1 100h1V300h-1z"
}
