import ../rules/activity { Run }
import ../rules/timing { Timing }
import ../rules/trace { Trace }

// A night as it was generated or pasted, before any analysis. `origin` is its own time for the
// first reading.
pub data Recording { trace: Trace, runs: List<Run>, origin: Int, timing: Timing }

// The time of day of the first reading, if the night has one.
pub fn Recording.clock(self) -> Int? {
  if @timing == :plain { none } else { @origin }
}
