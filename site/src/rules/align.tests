import ../sources/stories { Story }
import ./examples { local, ms }
import ./night { Night }
import ./span { day, hour, second }

test "a generated night is lined up again after its log has been moved" (story: Story) {
  recording = stories.generate(story, 3)
  wake_ups = Night(recording.trace, []).wakes.map(wake => wake.span)
  expect best_shift(recording.runs, wake_ups) == 0
  for error in [-2 * second, 47 * second, 86_000 * second] {
    moved = recording.runs.map(run => Run { ..run, span: run.span.shifted(error) })

    // The time that the phone takes to wake up can't be told from a difference between clocks.
    expect -120 * millisecond <= error + best_shift(moved, wake_ups) <= 0
  }
}

// The runs as they're read from times of day that are this much later, beside a trace of this
// length.
fn written_later(runs: [Run], later: Int, end: Int) -> List<Run> {
  runs.map(run => Run { ..run, span: Timing.of_day.place(run.span.shifted(later), end) })
}

test "a generated night is lined up from times of day in any time zone" (story: Story) {
  recording = stories.generate(story, 3)
  wake_ups = Night(recording.trace, []).wakes.map(wake => wake.span)
  for hours in -11..=11 {
    logged = written_later(recording.runs, hours * hour, recording.trace.end)
    expect -120 * millisecond <= hours * hour + best_shift(logged, wake_ups, timing: :of_day) <= 0
  }
}

type Hour = Int where 0 <= it < 24

// How well runs fit wake-ups of ten minutes, if all of them begin on the hour.
fn starts_in(wake_hours: [Int], run_hours: [Hour], shift: Int) -> Int {
  run_hours.count(at => wake_hours.has((at + shift / hour).floor_mod(24)))
}

test "times of day are lined up as if they had been written with the shift that's in use" (
  is_awake: List<Bool>,
  run_hours: List<Hour>,
  hours_in_use: i8,
) {
  wake_hours = List.filled_by(min(is_awake.size, 24), at => at).filter(at => is_awake[at])
  wake_ups = wake_hours.map(at => ms(at * 3_600_000, at * 3_600_000 + 600_000))
  runs = run_hours.map(at => local("a", at * 3_600_000, at * 3_600_000 + 1000))
  (in_use, end) = (Int(hours_in_use) * hour, wake_ups.last()?.to else hour)
  as_written = in_use + best_shift(written_later(runs, in_use, end), wake_ups, timing: :of_day)
  found = best_shift(written_later(runs, 0, end), wake_ups, in_use: in_use, timing: :of_day)

  // The search tries only some runs, and mustn't end up worse than no shift at all.
  is_missed = starts_in(wake_hours, run_hours, as_written) < starts_in(wake_hours, run_hours, 0)
  expect (found - if is_missed { 0 } else { as_written }) % day == 0
}

test "a run is put at the start of a wake-up, though it already falls later in one" {
  expect best_shift([local("a", 5000, 6000)], [ms(2000, 9000)]) == -3 * second
}

test "a shift that's in use is kept, unless another fits better" {
  (runs, wake_ups) = ([local("a", 5000, 6000)], [ms(2000, 9000)])
  expect best_shift(runs, wake_ups, in_use: -2_880_000) == -2_880_000
  expect best_shift(runs, wake_ups, in_use: -second) == -3 * second
}

// One run or the other is at the start of the wake-up, with a shift of 0 or of 10 s.
test "a tie between 0 and the shift that's found goes to 0, except in times of day" {
  (runs, wake_ups) =
    ([local("a", 10_000, 11_000), local("a", 20_000, 21_000)], [ms(20_000, 21_000)])
  expect best_shift(runs, wake_ups, in_use: 12 * second, timing: each(Timing.plain, :dated)) == 0
  expect best_shift(runs, wake_ups, in_use: 12 * second, timing: :of_day) == 10 * second
}

expect best_shift([], [ms(0, 10)]) == 0
expect best_shift([local("a", 0, 10)], []) == 0
