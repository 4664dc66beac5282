import ./examples { local, ms, radio, trace_of }
import ./span { millisecond, second }

test "a tail that's hidden under other work is given the night's usual length" {
  trace = trace_of([(9000, 4), (7000, 90), (9000, 4), (60_000, 90), (9000, 4)])
  runs = [radio("a", 9000, 10_000), radio("a", 25_000, 26_000), local("b", 27_000, 85_000)]
  night = Night(trace, runs)
  expect night.wakes.map(wake => wake.span) == [ms(9000, 16_000), ms(25_000, 85_000)]
  expect night.wakes.map(wake => wake.tail) == [6 * second, 6 * second]
}

// The tails that show are of 9 s, 2 s and 5 s, and the last wake-up has no radio work.
test "the usual tail is the median of those that show, and a longer one keeps its own length" {
  steps = [10_000, 3000, 6000, 20_000].flat_map(awake => [(30_000 - awake, 4), (awake, 90)])
  runs = [radio("a", 20_000, 21_000), radio("a", 57_000, 58_000), radio("a", 84_000, 85_000)]
  night = Night(trace_of(steps), runs + [local("b", 100_000, 101_000)])
  expect night.usual_tail == 5 * second
  expect night.wakes[..3].map(wake => wake.tail / second) == [9, 5, 5]
}

// The tail that a wake-up gets, given the usual one and the one that it shows, in milliseconds.
fn tail_for(usual: Size, shown: Int) -> Int {
  trace = trace_of([(9000, 4), (1000 + shown, 90), (9000, 4)])
  settings = Settings { usual_tail: usual * millisecond }
  Night(trace, [radio("a", 9000, 10_000)], settings: settings).wakes[0].tail / millisecond
}

test tail_for {
  5000, 2000     => 5000
  5000, 20_000   => 20_000
  5000, 20_001   => 5000
  5000, 30_000   => 5000
  15_000, 30_000 => 30_000
  15_000, 30_001 => 15_000
  40_000, 60_000 => 60_000
  40_000, 60_001 => 40_000
}

test "a dip of half a second doesn't end a wake-up, unless a shorter one is typed" {
  trace = trace_of([(9000, 4), (10, 90), (500, 4), (10, 90), (501, 4), (10, 90)])
  expect Night(trace, []).wakes.map(wake => wake.span) == [ms(9000, 9520), ms(10_021, 10_031)]
  expect Night(trace, [], settings: Settings { longest_dip: 499_999 }).wakes.size == 3
}

test "shifting the task log brings a stray run into its wake-up" {
  trace = trace_of([(9000, 4), (1000, 90), (9000, 4)])
  runs = [local("a", 8000, 9000)]
  expect Night(trace, runs).stray_run_count() == 1
  expect Night(trace, runs, settings: Settings { log_shift: second }).stray_run_count() == 0
}

test "a radio run belongs to the wake-ups that it overlaps, and to the next alone" {
  trace = trace_of([(9000, 4), (100, 90), (600, 4), (100, 90), (9000, 4)])
  runs = [radio("before", 8700, 8900), radio("in", 9050, 9300), radio("between", 9100, 9700)]
  night = Night(trace, runs)
  expect night.wakes.map(wake => wake.runs) == [[runs[0], runs[1]], [runs[1], runs[2]]]
}

test "the threshold follows a sleeping level that's set by hand" {
  night = Night(trace_of([(9000, 4)]), [], settings: Settings { sleeping: 5000 })
  expect night.levels == Levels { sleeping: 5000, threshold: 10_000 }
}
