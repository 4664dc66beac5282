// A trace and its task log, lined up with each other.
import ./activity { Activity, Run }
import ./detect { usual_dip }
import ./sleep_level { Levels }
import ./span { Span, are_in_order, day, millisecond, second }
import ./tail
import ./timing { Timing }
import ./trace { Current, Reading, Trace }
import ./wake { Wake }

// A meter that reads once a second can miss a short radio run, and first see its tail this long
// after it has ended.
pub const longest_lag = 1 * second

pub type PulseLength = Int where millisecond <= it <= second

// What's none is found from the trace, or has its usual value.
pub data Settings {
  sleeping: Current? = none,
  threshold: Current? = none,
  usual_tail: Size? = none,
  longest_dip: Size? = none,
  // Unless this is given, nothing is taken for the modem's paging.
  longest_pulse: PulseLength? = none,
  // Added to the task log's times, since the phone's clock isn't the meter's.
  log_shift: Int = 0,
}

// `excess` is the current above the sleeping level, which is all that a task can be charged for.
// `wakes` includes the paging pulses.
pub type Night {
  pub readonly trace: Trace,
  pub readonly excess: Trace,
  pub readonly activity: Activity,
  pub readonly levels: Levels,
  pub readonly is_level_in_doubt: Bool,
  pub readonly usual_tail: Size,
  pub readonly longest_pulse: PulseLength?,
  pub readonly wakes: List<Wake>,
}
  claim @excess.is_above(@trace, @levels.sleeping)
  claim every later in 0..@wakes.size {
    every earlier in 0..later { @wakes[earlier].span.to <= @wakes[later].span.from }
  }
  // No reading above the threshold is passed off as sleep.
  claim every reading in @trace.readings {
    if reading.current > @levels.threshold {
      any wake in @wakes { wake.span.covers(reading.span) }
    }
  }
  claim every wake in @wakes { tail.is_chosen(wake.tail, wake.span, wake.runs, @usual_tail) }
  // No wake-up overlooks a run, or takes one that isn't its own.
  claim every wake in @wakes { has_its_runs(wake, @activity.runs, @wakes) }

spec fn has_its_runs(wake: Wake, logged: [Run], wakes: [Wake]) -> Bool {
  (every run in logged { wake.runs.has(run) == belongs(run, wake.span, wakes) })
    and every run in wake.runs { logged.has(run) }
}

// A run belongs to each wake-up that it overlaps. If it used the radio, it also belongs to the next
// after its end, so long as that begins within a second.
pub spec fn belongs(run: Run, wake_up: Span, wakes: [Wake]) -> Bool {
  run.span.overlaps(wake_up)
    or (run.uses_radio and 0 <= wake_up.from - run.span.to <= second and every other in wakes {
      other.span.from < run.span.to or wake_up.from <= other.span.from
    })
}

pub fn Night.new(
  take trace: Trace,
  runs: [Run],
  settings: Settings = Settings {},
  timing: Timing = :plain,
) -> Night {
  claim result.trace == old trace

  // Its runs are the log's, each moved by the shift and otherwise as it was logged.
  claim result.activity.runs.size == runs.size
  claim every i, run in runs {
    is_shifted(result.activity.runs[i], run, settings.log_shift, timing)
  }

  // A run in times of day isn't lost on the wrong day, if it would meet the trace on another.
  claim timing != :of_day or every run in result.activity.runs {
    run.span.overlaps(result.trace.span()) or misses_every_day(run.span, result.trace)
  }

  // Each wake-up is one whole stretch of high current, with only short dips in it.
  spec longest_dip = settings.longest_dip else usual_dip
  claim every wake in result.wakes {
    detect.is_awake_throughout(wake.span, result.trace, result.levels.threshold, longest_dip)
  }

  claim every i in 1..result.wakes.size {
    result.wakes[i].span.from - result.wakes[i - 1].span.to > longest_dip
  }

  // What's typed is what's used.
  claim if settings.sleeping is some(typed) { result.levels.sleeping == typed }
  claim if settings.threshold is some(typed) { result.levels.threshold == typed }
  claim if settings.usual_tail is some(typed) { result.usual_tail == typed }
  claim result.longest_pulse == settings.longest_pulse

  // A threshold that isn't typed is well clear of the sleeping level.
  claim settings.threshold is not none or result.levels.has_margin()

  // No task log can make the sleeping level higher than the current alone would give.
  claim if sleep_level.levels(old trace) returns alone {
    if settings.sleeping is none { result.levels.sleeping <= alone.sleeping }
  }

  activity = Activity(runs.map(run => {
    Run { ..run, span: timing.place(run.span.shifted(settings.log_shift), trace.end) }
  }))

  idle = activity.gaps(trace.span()).flat_map(gap => trace.readings_in(gap))
  levels = choose_levels(trace, idle, settings)
  is_level_in_doubt = settings.sleeping is none and sleep_level.is_level_in_doubt(trace, idle)
  spans = detect.wake_ups(trace, levels.threshold, settings.longest_dip else usual_dip)
  usual_tail = settings.usual_tail
    else tail.usual(spans.filter_map(span => tail.measure(span, runs_of(span, spans, activity))))
  wakes = wakes_at(spans, activity, usual_tail)
  excess = trace.above(levels.sleeping)
  longest_pulse = settings.longest_pulse
  Night { trace, excess, activity, levels, is_level_in_doubt, usual_tail, longest_pulse, wakes }
}

// A run in times of day may be moved by whole days too.
spec fn is_shifted(run: Run, logged: Run, shift: Int, timing: Timing) -> Bool {
  moved = run.span.from - logged.span.from
  run.task == logged.task
    and run.uses_radio == logged.uses_radio
    and run.span.to == logged.span.to + moved
    and if timing == :of_day { (moved - shift) % day == 0 } else { moved == shift }
}

spec fn misses_every_day(span: Span, trace: Trace) -> Bool {
  every days: Int {
    max(span.from + days * day, 0) >= min(span.to + days * day, trace.end)
  }
}

// The threshold follows the sleeping level, unless it has been set too.
fn choose_levels(trace: Trace, idle: [Reading], settings: Settings) -> Levels {
  levels = sleep_level.levels(trace, idle: idle, typed: settings.sleeping)
  Levels { ..levels, threshold: settings.threshold else levels.threshold }
}

fn wakes_at(spans: [Span], activity: Activity, usual_tail: Size) -> List<Wake> {
  proved require are_in_order(spans)
  claim result.size == spans.size and every i, wake in result { wake.span == spans[i] }
  claim every wake in result { tail.is_chosen(wake.tail, wake.span, wake.runs, usual_tail) }
  claim every wake in result { has_its_runs(wake, activity.runs, result) }

  spans.map(span => {
    runs = runs_of(span, spans, activity)
    Wake(span, runs, tail.choose(span, runs, usual_tail))
  })
}

// The runs that belong to one of the night's wake-ups.
fn runs_of(wake_up: Span, all: [Span], activity: Activity) -> List<Run> {
  earlier = all[..all.partition_point(span => span.from < wake_up.from)]
  nearby = activity.during(with_lead_up(wake_up))
  nearby.filter(
    run => run.span.overlaps(wake_up)
      or (leads_to(run, wake_up) and (earlier.last()?.from else run.span.from) < run.span.to)
  )
}

// Any run that belongs to a wake-up overlaps this.
fn with_lead_up(wake_up: Span) -> Span {
  Span { from: wake_up.from - longest_lag - 1, to: wake_up.to }
}

fn leads_to(run: Run, wake_up: Span) -> Bool {
  run.uses_radio and wake_up.from - longest_lag <= run.span.to <= wake_up.from
}

// The wake-ups that overlap a span.
pub fn Night.wakes_in(self, span: Span) -> [Wake] {
  claim identical(result, @wakes.filter(wake => wake.span.overlaps(span)))

  if span.from == span.to { return [] }
  first = @wakes.partition_point(wake => wake.span.to <= span.from)
  past_last = max(first, @wakes.partition_point(wake => wake.span.from < span.to))

  // Those that overlap are all together, between those that are earlier and those that are later.
  prove every wake in @wakes[..first] { not wake.span.overlaps(span) }
  prove every wake in @wakes[first..past_last] { wake.span.overlaps(span) }
  prove identical(@wakes[..], @wakes[..first] + @wakes[first..past_last] + @wakes[past_last..])
  @wakes[first..past_last]
}

// Whether a run would belong to one of the wake-ups, if it had been logged.
pub fn Night.would_belong(self, run: Run, wake_up: Span) -> Bool {
  claim result == belongs(run, wake_up, @wakes)

  if run.span.overlaps(wake_up) { return true }
  if not leads_to(run, wake_up) { return false }
  next = @wakes.get(@wakes.partition_point(wake => wake.span.from < run.span.to)) else return true
  wake_up.from <= next.span.from
}

// The runs of another task log that would belong to one of the wake-ups.
pub fn Night.runs_among(self, log: Activity, wake_up: Span) -> List<Run> {
  proved require wake_up.from < wake_up.to
  claim every run in log.runs { result.has(run) == belongs(run, wake_up, @wakes) }
  claim every run in result { log.runs.has(run) }

  log.during(with_lead_up(wake_up)).filter(run => @would_belong(run, wake_up))
}

// The runs that belong to no wake-up. Many of them suggest that the two clocks disagree.
pub fn Night.stray_run_count(self) -> Int {
  claim result
    == @activity.runs.count(run => every wake in @wakes { not belongs(run, wake.span, @wakes) })

  @activity.runs.count(run => {
    next =
      @wakes.get(@wakes.partition_point(wake => wake.span.to <= run.span.from)) else return true
    not run.span.overlaps(next.span) and not leads_to(run, next.span)
  })
}
