import ./examples { local, ms, radio, trace_of }
import ./span { millisecond, second }

test "a pulse is no longer than the limit, by its whole length and with its dips" {
  rises = [(50, 40), (1000, 4), (51, 40), (1000, 4), (10, 40), (100, 4), (10, 40)]
  trace = trace_of([(9000, 4)] + rises + [(9000, 4)])
  night = Night(trace, [], settings: Settings { longest_pulse: 50 * millisecond })
  expect real_wake_ups(night, trace.span()) == [ms(10_050, 10_101), ms(11_101, 11_221)]
  expect real_wake_ups(night, ms(9000, 10_051)) == [ms(10_050, 10_101)]
  spans = [trace.span(), ms(9049, 9050), ms(0, 9000), ms(9050, 10_051), ms(9010, 9010)]
  expect spans.map(span => pulse_count(night, span)) == [1, 1, 0, 0, 0]
  expect real_wake_ups(Night(trace, []), trace.span()).size == 3
}

// The phone wakes for 30 ms at 9 s, 11 s, 13 s and 15 s. Only a radio run leads to a later wake-up.
test "a short wake-up that a run belongs to is a real one" {
  trace = trace_of([(9000, 4)] + List.filled(4, 30).flat_map(awake => [(awake, 40), (1970, 4)]))
  runs = [local("in", 9010, 9020), radio("before", 10_000, 10_100), local("quiet", 12_900, 13_000)]
  night = Night(trace, runs, settings: Settings { longest_pulse: second })
  expect real_wake_ups(night, trace.span()) == [ms(9000, 9030), ms(11_000, 11_030)]
  expect pulse_count(night, trace.span()) == 2 and night.stray_run_count() == 1
}
