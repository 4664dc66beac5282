import ./examples { local, ms, radio }

test "a tail runs from the last radio work to the end of the wake-up" {
  expect measure(ms(0, 12_000), [radio("a", 0, 3000), radio("b", 100, 1000)]) == 9 * second
}

test "other work in the middle of a tail doesn't shorten it" {
  expect measure(ms(0, 12_000), [radio("a", 0, 3000), local("b", 5000, 6000)]) == 9 * second
}

test "a tail can't be measured under other work, without radio work, or past a minute" {
  expect measure(ms(0, 30_000), [radio("a", 0, 3000), local("b", 5000, 29_500)]) is none
  expect measure(ms(0, 30_000), [local("b", 0, 1000)]) is none
  expect measure(ms(0, 61_001), [radio("a", 0, 1000)]) is none
  expect measure(ms(0, 1000), [radio("a", 0, 2000)]) is none
}

expect usual([70, 1, 9]) == 9
expect usual([]) == 10 * second
expect usual([70, 1, 9, 5]) == 9
