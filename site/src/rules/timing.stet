// How a night gives its times, and which day a time of day is on.
import ./span { Span, day }

// `plain` times are numbers. Pasted times `of_day` don't say which day they're on, so that depends
// on how the task log is shifted. A generated night's are `dated`: times of day, on a known day.
pub type Timing = plain | of_day | dated

// Where a run is, on a trace that ends at `end`. In times of day it begins on the day that's
// nearest to the trace. But one that then misses the trace is the day before's, if it reaches into
// it.
pub fn Timing.place(self, run: Span, end: Int) -> Span {
  if self != :of_day { return run }
  nearest = run.shifted(on_nearest_day(run.from, end / 2) - run.from)
  if nearest.from >= end and nearest.to > day { nearest.shifted(-day) } else { nearest }
}

// The day that a run was first put on has no say in where it is once it's shifted.
pub proof fn shifts_as_written(timing: Timing, run: Span, shift: Int, end: Int) {
  claim timing.place(timing.place(run, end).shifted(shift), end)
    == timing.place(run.shifted(shift), end)
}

// A trace in times of day covers a day at most, so this is in it if the time is on any day.
pub fn Timing.wrap(self, time: Int) -> Int {
  if self == :of_day { time.floor_mod(day) } else { time }
}

// The smallest shift that does the same as this one.
pub fn Timing.shortest(self, shift: Int) -> Int {
  if self == :of_day { on_nearest_day(shift, 0) } else { shift }
}

// The same time of day, on whichever day puts it closest to `near`.
pub fn on_nearest_day(time: Int, near: Int) -> Int {
  near + (time - near + day / 2).floor_mod(day) - day / 2
}
