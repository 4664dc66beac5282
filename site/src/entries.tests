import ./rules/span { day, second }

test "N is a whole number from 1 to a million" {
  expect ["1", " 20 ", "1000000", "1,000,000"].map(typed => read_one_in(typed) else -1)
    == [1, 20, 1_000_000, 1_000_000]
  refused = each("0", "-2", "2.5", "2,5", "0,500", "abc", "1000001", "99999999999999999999")
  expect read_one_in(refused) is none
}

test "T is to the millisecond, up to a week, and is 0 only for the radio" {
  expect ["0.001", ".5", "400.001", "604800", " 604800.000 "].map(
    typed => read_timeout(typed) else -1
  ) == [1000, 500_000, 400_001_000, 7 * day, 7 * day]
  expect read_timeout("0") is none and read_radio_timer("0") == 0
  refused = each("-1", "-0.001", "0.0005", "604800.001", "2 s", ".", "9000000000000000")
  expect read_timeout(refused) is none and read_radio_timer(refused) is none
}

test "a comma is a decimal mark, unless it could be between thousands" {
  expect read_timeout("2,5") == 2500 * millisecond and read_timeout("0,500") == 500 * millisecond
  expect read_timeout(each("1,500", "604,800", "1,000.5")) is none
}

test "the longest pulse is a whole number of milliseconds from 1 to a thousand" {
  expect ["1", " 50 ", "1000", "1,000"].map(typed => read_pulse_length(typed) else -1)
    == [1000, 50_000, second, second]
  refused = each("0", "-1", "1001", "2.5", "2,5", "50 ms", "abc", "9223372036854775807")
  expect read_pulse_length(refused) is none
}

type Milliseconds = Int where 0 <= it <= 604_800_000

test "a time is shown as it can be typed" (count: Milliseconds) {
  expect read_radio_timer(seconds(count * millisecond)) == count * millisecond
}

expect [0, 100 * second, 2500 * millisecond].map(seconds) == ["0", "100", "2.5"]
