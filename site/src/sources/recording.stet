import ../rules/activity { Run }
import ../rules/timing { Timing }
import ../rules/trace { Trace }

// A night as it was generated or pasted, before any analysis. `clock` is the time of day of the
// first reading, if the logs gave one. A generated night knows which day each run is on.
pub data Recording { trace: Trace, runs: List<Run>, clock: Int?, timing: Timing = :plain }
