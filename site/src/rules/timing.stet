// How a task log gives its times.

// A time of day doesn't say which day it's on, so that depends on how the log is shifted.
pub type Timing = plain | of_day
