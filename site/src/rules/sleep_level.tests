import random
import ./detect
import ./examples { ms, trace_of }
import ./span { millisecond }

test "the sleeping level goes by time, and not by the number of readings" {
  trace = trace_of([(9000, 4), (1, 200), (1, 210), (1, 220), (1, 230)])
  expect levels(trace) == Levels { sleeping: 4000, threshold: 8000 }
}

test "the sleeping level is found on a phone that's nearly always awake" {
  expect levels(trace_of([(500, 4), (9500, 45)])).sleeping == 4000
}

test "a dropout isn't taken for the sleeping level" {
  expect levels(trace_of([(5000, 4), (50, 0), (5000, 4)])).sleeping == 4000
}

test "a fiftieth of the night asleep is enough to find the level, and less is passed over" {
  expect levels(trace_of([(200, 4), (9800, 45)])).sleeping == 4000
  expect levels(trace_of([(199, 4), (9801, 45)])).sleeping == 45_000
}

// Each current is in microamperes, and is held for a millisecond.
fn trace_at(currents: [Current]) -> Trace {
  var trace = Trace()
  for current in currents { trace.extend(trace.end + millisecond, current) }
  trace
}

test "with no noise, the threshold is the level doubled, and at least 0.5 mA above it" {
  currents: List<Current> = [0, 499, 500, 501, 4000, 6_000_000]
  expect currents.map(current => levels(trace_at([current])).threshold)
    == [500, 999, 1000, 1002, 8000, 10_000_000]
}

test "a meter that often reads zero in a deep sleep doesn't make that the level" {
  expect levels(trace_at([0, 0, 300, 300, 300, 90_000])).sleeping == 300
}

// The readings run from 2.1 mA to 6 mA. Half are at 4 mA or less, and a tenth at 2.4 mA or less.
test "the noise is how far the lowest tenth of sleep is below its middle" {
  trace = trace_at(List.filled_by(40, i => 2100 + 100 * i))
  expect levels(trace) == Levels { sleeping: 4000, threshold: 4000 + 6 * 1600 }
}

test "a noisy meter doesn't make wake-ups" {
  var rng = random.new(1), trace = Trace()
  for _ in 0..5000 {
    trace.extend(trace.end + millisecond, (4000.0 + 1200.0 * rng.normal()).to_int_clamped(0, 9000))
  }

  found = levels(trace)
  expect 3900 < found.sleeping < 4100
  expect detect.wake_ups(trace, found.threshold, 0).is_empty()
}
