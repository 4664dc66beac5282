import ../rules/span { between }

test "ticks fall on round times of day" {
  shown = between(0, 3 * hour)
  expect time_step(shown, 4) == hour
  expect time_ticks(shown, 22 * hour + 40 * minute, hour) == [20, 80, 140].map(n => n * minute)
  expect time_ticks(between(1500, 6500), none, time_step(between(1500, 6500), 3))
    == [2000, 4000, 6000]
}

test "a logarithmic scale gives each tenfold step the same height" {
  scale = Scale.logarithmic(1000, 100_000)
  expect (scale.height_of(10_000) - 0.5).abs() < 1e-9 and scale.height_of(0) == 0.0
  expect scale.ticks() == [1000, 3000, 10_000, 30_000, 100_000]
}

expect linear(200_000).ticks() == [50_000, 100_000, 150_000, 200_000]
