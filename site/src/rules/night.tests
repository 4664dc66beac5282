import ./examples { local, ms, radio, trace_of }
import ./span { second }

test "a tail that's hidden under other work is given the night's usual length" {
  trace = trace_of([(9000, 4), (7000, 90), (9000, 4), (60_000, 90), (9000, 4)])
  runs = [radio("a", 9000, 10_000), radio("a", 25_000, 26_000), local("b", 27_000, 85_000)]
  night = Night(trace, runs)
  expect night.wakes.map(wake => wake.span) == [ms(9000, 16_000), ms(25_000, 85_000)]
  expect night.wakes.map(wake => wake.tail) == [6 * second, 6 * second]
}

test "a radio that sticks on for longer than usual is still a tail" {
  trace = trace_of([(9000, 4), (31_000, 90), (9000, 4)])
  night = Night(trace, [radio("a", 9000, 10_000)], settings: Settings { usual_tail: 5 * second })
  expect night.wakes[0].tail == 30 * second
}

test "shifting the task log brings a stray run into its wake-up" {
  trace = trace_of([(9000, 4), (1000, 90), (9000, 4)])
  runs = [local("a", 8000, 9000)]
  expect Night(trace, runs).stray_run_count() == 1
  expect Night(trace, runs, settings: Settings { log_shift: second }).stray_run_count() == 0
}

test "a radio run belongs to the next wake-up alone, and only if it overlaps none" {
  trace = trace_of([(9000, 4), (100, 90), (600, 4), (100, 90), (9000, 4)])
  runs = [radio("before", 8700, 8900), radio("in", 9050, 9300), radio("between", 9100, 9700)]
  night = Night(trace, runs)
  expect night.wakes.map(wake => wake.runs) == [[runs[0], runs[1]], [runs[2]]]
}

test "the threshold follows a sleeping level that's set by hand" {
  night = Night(trace_of([(9000, 4)]), [], settings: Settings { sleeping: 5000 })
  expect night.levels == Levels { sleeping: 5000, threshold: 10_000 }
}
