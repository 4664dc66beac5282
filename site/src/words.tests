test "a duration is written in the unit that suits it" {
  lengths = [250, 1500, 10 * second, 12_340_000, 90 * second, 120 * second - 1, 8 * hour]
  expect lengths.map(length => duration(length))
    == ["250 µs", "1.5 ms", "10 s", "12.3 s", "1 min 30 s", "2 min", "8 h"]
  expect duration(75 * minute) == "1 h 15 min"
}

test "a number keeps the zeros that matter" {
  expect [0.0, 0.05, 0.5, 3.0, 9.999, 20.0, 100.0, 1234.5].map(count => hours(count))
    == ["0 h", "0.05 h", "0.5 h", "3 h", "10 h", "20 h", "100 h", "1,235 h"]
}

test "a clock wraps at midnight, and time since the start doesn't" {
  expect time(90 * minute + 1500, 23 * hour, millisecond) == "00:30:00.001"
  expect time(25 * hour, none, minute) == "25:00"
  expect time(61 * second + 250, none, 1) == "00:01:01.000250"
}

expect current(800) == "800 µA" and current(3200) == "3.2 mA" and current(1_500_000) == "1.5 A"
expect charge(1_800_000_000_000) == "500 µAh"
expect amount(1234.05) == "1,234.05"
expect percent(1, 3) == "33%" and percent(0, 0) == "0%"
