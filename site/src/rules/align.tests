import ../sources/stories { Story }
import ./examples { local, ms }
import ./night { Night }
import ./span { second }

test "a generated night is lined up again after its log has been moved" (story: Story) {
  recording = stories.generate(story, 3)
  wake_ups = Night(recording.trace, []).wakes.map(wake => wake.span)
  expect best_shift(recording.runs, wake_ups) == 0
  for error in [-2 * second, 47 * second, 86_000 * second] {
    moved = recording.runs.map(run => Run { ..run, span: run.span.shifted(error) })

    // The time that the phone takes to wake up can't be told from a difference between clocks.
    expect -120 * millisecond <= error + best_shift(moved, wake_ups) <= 0
  }
}

test "a run is put at the start of a wake-up, though it already falls later in one" {
  expect best_shift([local("a", 5000, 6000)], [ms(2000, 9000)]) == -3 * second
}

test "a shift that's in use is kept, unless another fits better" {
  (runs, wake_ups) = ([local("a", 5000, 6000)], [ms(2000, 9000)])
  expect best_shift(runs, wake_ups, in_use: -2_880_000) == -2_880_000
  expect best_shift(runs, wake_ups, in_use: -second) == -3 * second
}

expect best_shift([], [ms(0, 10)]) == 0
expect best_shift([local("a", 0, 10)], []) == 0
