// Finds the sleeping level and the wake-ups. An idle reading is one from a time when no logged task
// was working.
import ./span { Span, are_in_order, minute }
import ./trace { Current, Reading, Trace, highest_current }

// A rise that's smaller than this is never taken for a wake-up, however quiet the phone is.
const least_rise = 500

// Less idle time than this, in all, is too little to find a sleeping level from.
const least_idle_time = 1 * minute

// In a log that's shorter than this, it's no surprise if tasks ran throughout.
const shortest_doubted_log = 10 * minute

// Each side of a step in the sleeping current lasts for at least one part in this many of the log.
const step_parts = 20

pub data Levels { sleeping: Current, threshold: Current }

// A phone that stays within 0.5 mA of its level, or under twice it, is never called awake.
pub spec fn Levels.has_margin(self) -> Bool {
  @threshold == highest_current or (@threshold >= 2 * @sleeping and @threshold >= @sleeping + 500)
}

spec fn is_half_zeros(readings: [Reading]) -> Bool {
  2 * time_in(readings.filter(reading => reading.current == 0)) >= time_in(readings)
}

spec fn time_in(readings: [Reading]) -> Int {
  readings.sum(reading => reading.span.to - reading.span.from)
}

// The readings of a sleeping phone, and how far they stray below their middle.
data Cluster { middle: Current, noise: Int }

// A `typed` sleeping level gets the threshold that it would have had if it had been found.
pub fn levels(trace: Trace, idle: [Reading] = [], typed: Current? = none) -> Levels {
  claim if typed is some(level) { result.sleeping == level }
  claim result.has_margin()

  // A meter's dropout is never taken for the sleeping level.
  claim if typed is none and result.sleeping == 0 {
    is_half_zeros(trace.readings) or (time_in(idle) >= minute and is_half_zeros(idle))
  }

  found = find_sleep(trace, idle)
  sleeping = typed else found.middle

  // If what was found is far above a typed level, its noise is that of a phone that's awake.
  noise = if is_around(found.middle, sleeping) {
    found.noise
  } else {
    trusted = without_dropouts(trace.readings)
    lowest_cluster(by_current(trusted.filter(it => is_around(it.current, sleeping)))).noise
  }

  rise = max(max(sleeping, least_rise), 6 * noise)
  Levels { sleeping, threshold: min(sleeping + rise, highest_current) }
}

// A wakelock can leave too little sleep to show among all the readings, so the idle ones are tried
// too. They only ever lower the level, since work that wasn't logged may fill them.
fn find_sleep(trace: Trace, idle: [Reading]) -> Cluster {
  trusted = without_dropouts(trace.readings)
  sorted = by_current(trusted)
  of_whole = below_step(trusted, sorted) else lowest_cluster(sorted)
  if duration(idle) < least_idle_time { return of_whole }
  of_idle = lowest_cluster(by_current(without_dropouts(idle)))
  if of_idle.middle < of_whole.middle { of_idle } else { of_whole }
}

// A meter that drops out reads zero. But if it does so for half of the time, the phone may sleep
// at less than it can measure.
fn without_dropouts(readings: [Reading]) -> List<Reading> {
  claim is_half_zeros(readings)
    or (not result.is_empty() and result.all(reading => reading.current > 0))

  zeros = readings.filter(reading => reading.current == 0)
  if 2 * duration(zeros) >= duration(readings) { return readings.list() }
  readings.filter(reading => reading.current > 0)
}

// Whether the phone may never have slept, so that the level that's found may be a wakelock's.
pub fn is_level_in_doubt(trace: Trace, idle: [Reading]) -> Bool {
  trace.end >= shortest_doubted_log and duration(idle) < least_idle_time
}

// The sleeping level is the median, by time, of the lowest cluster of readings. The median of them
// all would be wrong for a phone that's held awake for most of the night.
fn lowest_cluster(sorted: [Reading]) -> Cluster {
  proved require sorted.is_sorted_by(reading => reading.current)

  climb(sorted, is_around)
}

// This starts near the bottom, but above any brief dip, and climbs to the middle of the readings
// that are in reach.
fn climb(sorted: [Reading], is_in_reach: fn(Int, Int) -> Bool) -> Cluster {
  proved require sorted.is_sorted_by(reading => reading.current)
  claim sorted.is_empty() or any reading in sorted { reading.current == result.middle }

  var middle = percentile(sorted, 2)
  for _ in 0..4 {
    middle = percentile(in_reach(sorted, middle, is_in_reach), 50)
  }

  Cluster { middle, noise: middle - percentile(in_reach(sorted, middle, is_in_reach), 10) }
}

fn in_reach(sorted: [Reading], level: Int, is_in_reach: fn(Int, Int) -> Bool) -> [Reading] {
  sorted[..sorted.partition_point(reading => is_in_reach(reading.current, level))]
}

fn is_around(current: Int, level: Int) -> Bool { current <= 2 * level + least_rise }

// Whether a current is nearer to a level than to one that's half as much again.
fn is_close(current: Int, level: Int) -> Bool { 4 * current <= 5 * level }

// The lower of two sleeping currents, if the lowest cluster would take them for one with noise.
// Noise comes and goes, but a phone stays on one side of a step.
fn below_step(in_order: [Reading], sorted: [Reading]) -> Cluster? {
  proved require sorted.is_sorted_by(reading => reading.current)

  lower = climb(sorted, is_close)
  upper =
    in_reach(sorted, lower.middle, is_around).filter(it => not is_close(it.current, lower.middle))
  least_time = duration(sorted).ceil_div(step_parts)

  // Noise may take a tenth of the upper readings under half as much again.
  is_step = duration(upper) >= least_time
    and 2 * percentile(upper, 10) >= 3 * lower.middle
    and longest_sleep(in_order, lower.middle) >= least_time
  if is_step { lower } else { none }
}

// The longest time asleep at a level, on end. A wake-up doesn't end it. A smaller rise counts
// heavily against it, so that only a very brief one is passed over, such as a wake-up's edge.
fn longest_sleep(in_order: [Reading], level: Int) -> Int {
  var longest = 0, asleep = 0
  for reading in in_order {
    if is_close(reading.current, level) {
      asleep += reading.span.length()
      longest = max(longest, asleep)
    } else if is_around(reading.current, level) {
      asleep = max(asleep - step_parts * reading.span.length(), 0)
    }
  }

  longest
}

fn by_current(readings: [Reading]) -> List<Reading> { readings.sorted_by(it => it.current) }

fn duration(readings: [Reading]) -> Int { readings.sum(reading => reading.span.length()) }

// The least current that the readings are at or below for this much of their time.
fn percentile(sorted: [Reading], percent: Int) -> Current {
  proved require percent <= 100
  claim sorted.is_empty() or any reading in sorted { reading.current == result }

  whole = duration(sorted)
  var passed = 0
  for i, reading in sorted {
    invariant passed == time_in(sorted[..i]) and (i == 0 or passed < whole)

    passed += reading.span.length()
    if passed * 100 >= whole * percent { return reading.current }
  }

  0
}

// The stretches when the current is above the threshold. A radio naps between the pulses of its
// tail, so a dip that's no longer than `longest_dip` doesn't end one.
pub fn wake_ups(trace: Trace, threshold: Current, longest_dip: Int) -> List<Span> {
  claim are_in_order(result)
  claim every reading in trace.readings {
    if reading.current > threshold {
      any span in result { span.covers(reading.span) }
    }
  }

  // Nor is sleep taken for a wake-up, or one wake-up for two.
  claim every span in result { is_awake_throughout(span, trace, threshold, longest_dip) }
  claim every i in 1..result.size { result[i].from - result[i - 1].to > longest_dip }

  var found = List<Span>()
  for i, reading in trace.readings {
    invariant every span in found { i > 0 and span.to <= trace.readings[i - 1].span.to }

    if reading.current <= threshold { continue }
    if found.last() is some(last) and reading.span.from - last.to <= longest_dip {
      found[found.size - 1] = Span { from: last.from, to: reading.span.to }
    } else {
      found.push(reading.span)
    }
  }

  found
}

// The span begins and ends above the threshold, and has no longer dip than is allowed.
pub spec fn is_awake_throughout(
  span: Span,
  trace: Trace,
  threshold: Current,
  longest_dip: Int,
) -> Bool {
  opaque

  (any first in trace.readings { first.current > threshold and first.span.from == span.from })
    and (any last in trace.readings { last.current > threshold and last.span.to == span.to })
    and every reading in trace.readings {
      if reading.current > threshold and span.from < reading.span.from < span.to {
        any earlier in trace.readings {
          earlier.current > threshold and 0 <= reading.span.from - earlier.span.to <= longest_dip
        }
      }
    }
}
