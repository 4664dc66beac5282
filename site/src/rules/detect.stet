// Finds the sleeping level and the wake-ups. An idle reading is one from a time when no logged task
// was working.
import ./span { Span, minute }
import ./trace { Current, Reading, Trace, highest_current }

// A rise that's smaller than this is never taken for a wake-up, however quiet the phone is.
const least_rise = 500

// Less idle time than this, in all, is too little to find a sleeping level from.
const least_idle_time = 1 * minute

pub data Levels { sleeping: Current, threshold: Current }

// A wakelock can leave too little sleep to show among all the readings, so the idle ones are tried
// too. They only ever lower the level, since work that wasn't logged may fill them.
pub fn levels(trace: Trace, idle: [Reading] = []) -> Levels {
  of_whole = levels_among(trace.readings)
  if duration(idle) < least_idle_time { return of_whole }
  of_idle = levels_among(idle)
  if of_idle.sleeping < of_whole.sleeping { of_idle } else { of_whole }
}

fn duration(readings: [Reading]) -> Int { readings.sum(reading => reading.span.length()) }

// The sleeping level is the median, by time, of the lowest cluster of readings. The median of them
// all would be wrong for a phone that's held awake for most of the night.
fn levels_among(readings: [Reading]) -> Levels {
  sorted = readings.sorted_by(reading => reading.current)

  // This starts near the bottom, but above any brief dropout, and climbs to the cluster's middle.
  var sleeping = percentile(sorted, 2)
  for _ in 0..4 { sleeping = percentile(cluster_around(sorted, sleeping), 50) }

  noise = sleeping - percentile(cluster_around(sorted, sleeping), 10)
  rise = max(max(sleeping, least_rise), 6 * noise)
  Levels { sleeping, threshold: min(sleeping + rise, highest_current) }
}

fn cluster_around(sorted: [Reading], level: Int) -> [Reading] {
  sorted[..sorted.partition_point(reading => reading.current <= 2 * level + least_rise)]
}

// The least current that the readings are at or below for this much of their time.
fn percentile(sorted: [Reading], percent: Int) -> Current {
  whole = duration(sorted)
  var passed = 0
  for reading in sorted {
    passed += reading.span.length()
    if passed * 100 >= whole * percent { return reading.current }
  }

  0
}

// The stretches when the current is above the threshold. A radio naps between the pulses of its
// tail, so a dip that's no longer than `longest_dip` doesn't end one.
pub fn wake_ups(trace: Trace, threshold: Current, longest_dip: Int) -> List<Span> {
  claim are_in_order(result)
  claim every reading in trace.readings {
    if reading.current > threshold {
      any span in result { covers(span, reading.span) }
    }
  }

  var found = List<Span>()
  for i, reading in trace.readings {
    invariant every span in found { i > 0 and span.to <= trace.readings[i - 1].span.to }

    if reading.current <= threshold { continue }
    if found.last() is some(last) and reading.span.from - last.to <= longest_dip {
      found[found.size - 1] = Span { from: last.from, to: reading.span.to }
    } else {
      found.push(reading.span)
    }
  }

  found
}

spec fn covers(outer: Span, inner: Span) -> Bool {
  outer.from <= inner.from and inner.to <= outer.to
}

spec fn are_in_order(spans: [Span]) -> Bool {
  every later in 0..spans.size {
    spans[later].from < spans[later].to
      and every earlier in 0..later { spans[earlier].to <= spans[later].from }
  }
}
