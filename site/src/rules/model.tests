// A slow model, which decides each tick of a night by itself.
import ./activity { Run }
import ./night { Night, PulseLength, Settings }
import ./span { Span, between, millisecond }
import ./trace { Trace }
import ./wake { Wake }

pub const tick = 250 * millisecond
const settling_ticks = 4
const sleeping = 4000
pub const tasks: List<Text> = ["a", "b", "c"]

pub type Ticks = Int where 1 <= it <= 14
pub type Moment = Int where 0 <= it <= 60
pub type PulseTicks = Int where 1 <= it <= 4
pub type Level = dim | asleep | tail | busy
pub data Stretch { ticks: Ticks, level: Level }
pub type Name = a | b | c
pub data Job { name: Name, start: Moment, ticks: Ticks, uses_radio: Bool }

table current(level: Level) -> Int {
  :dim    => 3000
  :asleep => 4500
  :tail   => 40_000
  :busy   => 301_000
}

pub fn night_of(
  stretches: [Stretch],
  jobs: [Job],
  tail_ticks: Ticks,
  pulse_ticks: PulseTicks? = none,
) -> Night {
  var trace = Trace()
  for it in stretches { trace.extend(trace.end + it.ticks * tick, current(it.level)) }
  runs = jobs.map(job => Run {
    task: job.name.name,
    span: between(job.start * tick, (job.start + job.ticks) * tick),
    uses_radio: job.uses_radio,
  })

  Night(trace, runs, settings: Settings {
    sleeping,
    threshold: 8000,
    usual_tail: tail_ticks * tick,
    longest_pulse: pulse_ticks.map(ticks => PulseLength(ticks * tick)),
  })
}

// The wake-ups that a job overlaps, and the first after them if its radio could have caused that.
pub fn wake_ups_of(job: Job, night: Night) -> List<Span> {
  (all, end) = (night.wakes.map(wake => wake.span), job.start + job.ticks)
  overlapped = all.filter(span => job.start * tick < span.to and end * tick > span.from)
  if not job.uses_radio { return overlapped }
  next = all.first_where(span => span.from >= end * tick) else return overlapped
  if next.from - end * tick <= 1000 * millisecond { overlapped + [next] } else { overlapped }
}

// The current in each tick of the night.
pub fn currents_of(stretches: [Stretch]) -> List<Int> {
  stretches.flat_map(it => List.filled(it.ticks, current(it.level)))
}

pub fn jobs_in(wake: Wake, night: Night, jobs: [Job]) -> List<Job> {
  jobs.filter(job => wake_ups_of(job, night).has(wake.span))
}

// `time` is when it begins, and `excess` is its charge above the sleeping level.
pub data Tick { time: Int, excess: Int, payers: List<Text>, needers: List<Text> }

// Each tick of a wake-up, if it had these jobs and their tails were this long.
pub fn ticks_of(wake_up: Span, tail: Int, jobs: [Job], currents: [Int]) -> List<Tick> {
  (first, past) = (wake_up.from / tick, wake_up.to / tick)
  List.filled_by(past - first, i => {
    at = first + i
    (payers, needers) = verdict(at, first, past, tail / tick, jobs)
    Tick { time: at * tick, excess: max(currents[at] - sleeping, 0) * tick, payers, needers }
  })
}

// Who pays for a tick of a wake-up from `first` to `past`, and who needs it, among its jobs.
fn verdict(at: Int, first: Int, past: Int, tail: Int, jobs: [Job]) -> (List<Text>, List<Text>) {
  ends = jobs.map(job => (job, job.start + job.ticks + (if job.uses_radio { tail } else { 0 })))
  working = jobs.filter(job => job.start <= at < job.start + job.ticks)
  holding = ends.filter(((job, end)) => job.start <= at < end).map(it => it.0)
  (is_opening, is_closing) = (at < first + settling_ticks, at >= past - settling_ticks)
  is_waking = (is_opening
      and ends.any(((job, end)) => job.start < first + settling_ticks and end > first))
    or (is_closing and ends.any(((_, end)) => end > past - settling_ticks))

  var payers = if working.any(job => job.uses_radio) { working } else { holding }
  if payers.is_empty() and is_waking { payers = jobs }
  (names(payers), names(if is_opening or is_closing { jobs } else { holding }))
}

fn names(jobs: [Job]) -> List<Text> { tasks.filter(task => jobs.any(job => job.name.name == task)) }
