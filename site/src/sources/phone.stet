// A model of a phone on a power meter, which turns a schedule of work into a trace.
import random
import ../rules/activity { Run }
import ../rules/span { Span, millisecond, second }
import ../rules/trace { Trace, highest_current }

pub const sleeping_milliamperes = 3.2
pub const radio_timer = 10 * second

const resume_time = 120 * millisecond
const suspend_time = 80 * millisecond
const listening_cycle = 320 * millisecond

// Work that draws this much more than an idle processor does.
pub data Work { run: Run, milliamperes: F64 }

// Loads add up. `noise` is a fraction of the load, and the meter reads at least once per `grain`.
data Load { span: Span, milliamperes: F64, noise: F64, grain: Int }

pub fn measure(schedule: [Work], length: Int, seed: Int) -> Trace {
  night = Span { from: 0, to: length }
  var loads: List<Load> = [
    Load { span: night, milliamperes: sleeping_milliamperes, noise: 0.035, grain: 5 * second },
  ]
  for work in schedule { loads.push(busy(work.run.span, work.milliamperes, 0.3)) }

  awake = schedule.map(work => widened(work.run.span, resume_time, suspend_time))
  for span in joined(awake) { loads.extend(processor(span)) }

  transfers = schedule.filter(work => work.run.uses_radio).map(work => work.run.span)
  for span in joined(transfers) { loads.push(busy(span, 110.0, 0.25)) }
  for span in joined(transfers.map(span => widened(span, 0, radio_timer))) {
    loads.extend(radio(span))
  }

  sample(loads.sorted_by(load => load.span.from), length, seed)
}

// A long job is read more coarsely, to keep a night to some tens of thousands of readings.
fn busy(span: Span, milliamperes: F64, noise: F64) -> Load {
  Load { span, milliamperes, noise, grain: max(4 * millisecond, span.length() / 120) }
}

// The processor draws a surge as its supplies come up.
fn processor(awake: Span) -> List<Load> {
  surge = Span { from: awake.from, to: awake.from + 14 * millisecond }
  [
    busy(awake, 34.0, 0.04),
    Load { span: surge, milliamperes: 85.0, noise: 0.2, grain: millisecond },
  ]
}

// A connected radio draws a steady current, and a pulse each time that it listens to the tower.
fn radio(connected: Span) -> List<Load> {
  var loads: List<Load> = [Load { span: connected, milliamperes: 46.0, noise: 0.02, grain: second }]
  for start in connected.from..connected.to by listening_cycle {
    pulse = Span { from: start, to: start + 40 * millisecond }.within(connected)
    loads.push(Load { span: pulse, milliamperes: 62.0, noise: 0.06, grain: second })
  }

  loads
}

fn widened(span: Span, before: Int, after: Int) -> Span {
  Span { from: span.from - before, to: span.to + after }
}

// The same time, with the spans that touch made into one.
fn joined(spans: [Span]) -> List<Span> {
  var result = List<Span>()
  for span in spans.sorted_by(span => span.from) {
    if result.last() is some(last) and span.from <= last.to {
      result[result.size - 1] = Span { from: last.from, to: max(last.to, span.to) }
    } else {
      result.push(span)
    }
  }

  result
}

// The loads have to be in the order that they begin.
fn sample(loads: [Load], length: Int, seed: Int) -> Trace {
  var rng = random.new(seed), trace = Trace(), active = List<Load>(), started = 0
  while trace.end < length {
    now = trace.end
    while loads.get(started) is some(load) and load.span.from <= now {
      active.push(load)
      started += 1
    }

    active.retain(load => load.span.to > now)

    var until = min(loads.get(started)?.span.from else length, length), milliamperes = 0.0
    for load in active {
      until = min(until, min(load.span.to, now + load.grain))
      milliamperes += load.milliamperes * (1.0 + load.noise * (rng.float() * 4.0 - 2.0))
    }

    trace.extend(until, (milliamperes * 1000.0).to_int_clamped(0, highest_current))
  }

  trace
}
