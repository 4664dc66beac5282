import ./examples { local, ms, radio, trace_of }

// One milliampere for one millisecond.
const unit = 1_000_000

// The phone sleeps at 4 mA. "a" works from 10 s to 13 s and "b" from 12 s to 15 s, the tail lasts
// until 25 s, and something unlogged wakes the phone at 35 s.
fn example() -> Night {
  steps = [(9900, 4), (100, 54), (2000, 204), (1000, 304), (2000, 104), (10_000, 44), (10_000, 4)]
  trace = trace_of(steps + [(1000, 74), (4000, 4)])
  Night(trace, [radio("a", 10_000, 13_000), radio("b", 12_000, 15_000)])
}

test "a night's bill matches one that's worked out by hand" {
  bill = of(example(), ms(0, 40_000))
  expect bill.sleep == 4 * 40_000 * unit and bill.unexplained == 70_000 * unit
  expect bill.ranking() == [
    ("a", Share { waking: 2500 * unit, work: 550_000 * unit, tail: 160_000 * unit }),
    ("b", Share { waking: 2500 * unit, work: 350_000 * unit, tail: 240_000 * unit }),
  ]
  expect bill.measured == 1_535_000 * unit
}

test "a selection that has only a tail is charged to those who left it" {
  bill = of(example(), ms(22_000, 24_000))
  expect bill.ranking()
    == [("b", Share { tail: 60_000 * unit }), ("a", Share { tail: 20_000 * unit })]
}

test "a task that ran without raising the current pays nothing" {
  night = Night(trace_of([(9000, 4)]), [local("a", 0, 9000)])
  bill = of(night, ms(0, 9000))
  expect bill.ranking().is_empty() and bill.sleep == bill.measured
}

test "an empty selection has an empty bill" {
  bill = of(example(), ms(12_500, 12_500))
  expect bill.measured == 0 and bill.ranking().is_empty()
}
