import ./span { between }

type Step { length: u8, current: u16 } where length > 0

fn trace_of(steps: [Step]) -> Trace {
  var trace = Trace()
  for step in steps { trace.extend(trace.end + step.length, step.current) }
  trace
}

test "a reading that's partly in a span counts for that part" {
  trace = trace_of([Step { length: 10, current: 3 }, Step { length: 5, current: 100 }])
  expect trace.charge(between(4, 12)) == 6 * 3 + 2 * 100
  expect trace.charge(between(-50, 50)) == 530
  expect trace.above(40).charge(between(4, 12)) == 2 * 60
}

test "the charge is the same as when each microsecond is added up" (
  steps: List<Step>,
  one: u8,
  other: u8,
  level: u16,
) {
  currents = steps.flat_map(step => List.filled(step.length, Int(step.current)))
  span = between(one, other)
  inside = currents[min(span.from, currents.size)..min(span.to, currents.size)]
  expect trace_of(steps).charge(span) == inside.sum()
  expect trace_of(steps).above(level).charge(span) == inside.sum(it => max(it - level, 0))
}

test "the most current for the longest time doesn't overflow" {
  var trace = Trace()
  trace.extend(longest_trace, highest_current)
  expect trace.charge(trace.span()) == 6_048_000_000_000_000_000
}
