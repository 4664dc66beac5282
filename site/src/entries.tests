import ./rules/span { day, second }

test "N is a whole number from 1 to a million" {
  expect ["1", " 20 ", "1000000", "1,000,000"].map(typed => read_one_in(typed, ".") else -1)
    == [1, 20, 1_000_000, 1_000_000]
  refused = each("0", "-2", "2.5", "2,5", "0,500", "abc", "1000001", "99999999999999999999")
  expect read_one_in(refused, each(".", ",")) is none
}

test "T is to the millisecond, up to a week, and is 0 only for the radio" {
  expect ["0.001", ".5", "400.001", "604800", "604,800.000"].map(
    typed => read_timeout(typed, ".") else -1
  ) == [1000, 500_000, 400_001_000, 7 * day, 7 * day]
  expect read_timeout("0", ".") is none and read_radio_timer("0", ".") == 0
  refused = each("-1", "-0.001", "0.0005", "604800.001", "2 s", "2,5", ".", "9000000000000000")
  expect read_timeout(refused, ".") is none and read_radio_timer(refused, ".") is none
}

test "a comma is the decimal mark for those who write it so" {
  expect read_timeout("1,500", ",") == 1500 * millisecond
  expect read_timeout("1,500", ".") == 1500 * second
  expect read_timeout("1.5", ",") == 1500 * millisecond
}

type Milliseconds = Int where 0 <= it <= 604_800_000

test "a time is shown as it can be typed" (count: Milliseconds) {
  expect read_radio_timer(seconds(count * millisecond), each(".", ",")) == count * millisecond
}

expect [0, 100 * second, 2500 * millisecond].map(seconds) == ["0", "100", "2.5"]
