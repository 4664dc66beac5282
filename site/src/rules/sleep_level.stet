// Finds the sleeping level, and the threshold above which the phone is awake. An idle reading is
// one from a time when no logged task was working.
import ./span { minute }
import ./trace { Current, Reading, Trace, highest_current }

// A rise that's smaller than this is never taken for a wake-up, however quiet the phone is.
const least_rise = 500

// Less idle time than this, in all, is too little to find a sleeping level from.
const least_idle_time = 1 * minute

// In a log that's shorter than this, it's no surprise if tasks ran throughout.
const shortest_doubted_log = 10 * minute

// The threshold is at least this many times the noise above the level, so noise isn't a wake-up.
const noise_margin = 6

// The search for a cluster starts near the bottom of the readings, but above any brief dip.
const starting_percentile = 2

// Each move to the median brings higher readings under the ceiling. A few moves are enough to
// settle, and more could creep up a slope into the wake-ups.
const moves_to_median = 4

// The noise is how far this is below the median, since above it are the edges of wake-ups too.
// Anything lower is a stray reading.
const low_edge_percentile = 10

// Each side of a step in the sleeping current lasts for at least one part in this many of the log.
const step_parts = 20

// Time at a small rise takes this many times as much off the sleep before it. So a very brief one
// is passed over, such as a wake-up's edge, but noise that keeps coming back ends the sleep.
const small_rise_weight = 20

pub data Levels { sleeping: Current, threshold: Current }

// A phone that stays within 0.5 mA of its level, or under twice it, is never called awake.
pub spec fn Levels.has_margin(self) -> Bool {
  @threshold == highest_current or (@threshold >= 2 * @sleeping and @threshold >= @sleeping + 500)
}

spec fn is_half_zeros(readings: [Reading]) -> Bool {
  2 * time_in(readings.filter(reading => reading.current == 0)) >= time_in(readings)
}

spec fn time_in(readings: [Reading]) -> Int {
  readings.sum(reading => reading.span.to - reading.span.from)
}

// The readings of a sleeping phone, and how far they stray below their middle.
data Cluster { middle: Current, noise: Int }

// A `typed` sleeping level gets the threshold that it would have had if it had been found.
pub fn levels(trace: Trace, idle: [Reading] = [], typed: Current? = none) -> Levels {
  claim if typed is some(level) { result.sleeping == level }
  claim result.has_margin()

  // A meter's dropout is never taken for the sleeping level.
  claim if typed is none and result.sleeping == 0 {
    is_half_zeros(trace.readings) or (time_in(idle) >= minute and is_half_zeros(idle))
  }

  found = find_sleep(trace, idle)
  sleeping = typed else found.middle

  // If what was found is far above a typed level, its noise is that of a phone that's awake.
  noise = if is_below_waking(found.middle, sleeping) {
    found.noise
  } else {
    trusted = without_dropouts(trace.readings)
    lowest_cluster(by_current(trusted.filter(it => is_below_waking(it.current, sleeping)))).noise
  }

  rise = max(max(sleeping, least_rise), noise_margin * noise)
  Levels { sleeping, threshold: min(sleeping + rise, highest_current) }
}

// A wakelock can leave too little sleep to show among all the readings, so the idle ones are tried
// too. They only ever lower the level, since work that wasn't logged may fill them.
fn find_sleep(trace: Trace, idle: [Reading]) -> Cluster {
  trusted = without_dropouts(trace.readings)
  sorted = by_current(trusted)
  of_whole = lower_side_of_step(trusted, sorted) else lowest_cluster(sorted)
  if duration(idle) < least_idle_time { return of_whole }
  of_idle = lowest_cluster(by_current(without_dropouts(idle)))
  if of_idle.middle < of_whole.middle { of_idle } else { of_whole }
}

// A meter that drops out reads zero. But if it does so for half of the time, the phone may sleep
// at less than it can measure.
fn without_dropouts(readings: [Reading]) -> List<Reading> {
  claim is_half_zeros(readings)
    or (not result.is_empty() and result.all(reading => reading.current > 0))

  zeros = readings.filter(reading => reading.current == 0)
  if 2 * duration(zeros) >= duration(readings) { return readings.list() }
  readings.filter(reading => reading.current > 0)
}

// Whether the phone may never have slept, so that the level that's found may be a wakelock's.
pub fn is_level_in_doubt(trace: Trace, idle: [Reading]) -> Bool {
  trace.end >= shortest_doubted_log and duration(idle) < least_idle_time
}

// The sleeping level is the median, by time, of the lowest cluster of readings. The median of them
// all would be wrong for a phone that's held awake for most of the night.
fn lowest_cluster(sorted: [Reading]) -> Cluster {
  proved require sorted.is_sorted_by(reading => reading.current)

  climb(sorted, is_below_waking)
}

// Starts low, and climbs to the median of the readings that are under its own ceiling. `is_under`
// says whether a current is under the ceiling of a level.
fn climb(sorted: [Reading], is_under: fn(Int, Int) -> Bool) -> Cluster {
  proved require sorted.is_sorted_by(reading => reading.current)
  claim sorted.is_empty() or any reading in sorted { reading.current == result.middle }

  var middle = percentile(sorted, starting_percentile)
  for _ in 0..moves_to_median { middle = median(under_ceiling(sorted, middle, is_under)) }
  Cluster { middle, noise: middle - low_edge(under_ceiling(sorted, middle, is_under)) }
}

fn under_ceiling(sorted: [Reading], level: Int, is_under: fn(Int, Int) -> Bool) -> [Reading] {
  sorted[..sorted.partition_point(reading => is_under(reading.current, level))]
}

// The wide ceiling, at about twice the level. Anything above it is taken for a wake-up.
fn is_below_waking(current: Int, level: Int) -> Bool { current <= 2 * level + least_rise }

// The narrow ceiling, halfway from the level to the smallest step, which is half as much again.
fn is_below_step(current: Int, level: Int) -> Bool { 4 * current <= 5 * level }

// The lower of two sleeping currents, if the lowest cluster would take them for one with noise.
// Noise comes and goes, but a phone stays on one side of a step.
fn lower_side_of_step(in_order: [Reading], sorted: [Reading]) -> Cluster? {
  proved require sorted.is_sorted_by(reading => reading.current)

  lower = climb(sorted, is_below_step)
  upper = under_ceiling(sorted, lower.middle, is_below_waking)
    .filter(it => not is_below_step(it.current, lower.middle))
  least_time = duration(sorted).ceil_div(step_parts)

  // The upper side is half as much again, apart from the few readings that noise takes lower.
  is_step = duration(upper) >= least_time
    and 2 * low_edge(upper) >= 3 * lower.middle
    and longest_sleep(in_order, lower.middle) >= least_time
  if is_step { lower } else { none }
}

// The longest time asleep at a level, on end. A wake-up doesn't end it, but a smaller rise counts
// against it.
fn longest_sleep(in_order: [Reading], level: Int) -> Int {
  var longest = 0, asleep = 0
  for reading in in_order {
    if is_below_step(reading.current, level) {
      asleep += reading.span.length()
      longest = max(longest, asleep)
    } else if is_below_waking(reading.current, level) {
      asleep = max(asleep - small_rise_weight * reading.span.length(), 0)
    }
  }

  longest
}

fn by_current(readings: [Reading]) -> List<Reading> { readings.sorted_by(it => it.current) }

fn duration(readings: [Reading]) -> Int { readings.sum(reading => reading.span.length()) }

fn median(sorted: [Reading]) -> Current { percentile(sorted, 50) }

fn low_edge(sorted: [Reading]) -> Current { percentile(sorted, low_edge_percentile) }

// The least current that the readings are at or below for this much of their time.
fn percentile(sorted: [Reading], percent: Int) -> Current {
  proved require percent <= 100
  claim sorted.is_empty() or any reading in sorted { reading.current == result }

  whole = duration(sorted)
  var passed = 0
  for i, reading in sorted {
    invariant passed == time_in(sorted[..i]) and (i == 0 or passed < whole)

    passed += reading.span.length()
    if passed * 100 >= whole * percent { return reading.current }
  }

  0
}
