// A trace and its task log, lined up with each other.
import ./activity { Activity, Run }
import ./belonging { are_runs_of, belongs, runs_of }
import ./detect { usual_dip }
import ./sleep_level { Levels }
import ./span { Span, are_in_order, day, millisecond, second }
import ./tail
import ./timing { Timing }
import ./trace { Current, Reading, Trace }
import ./wake { Wake }

pub type PulseLength = Int where millisecond <= it <= second

// What's none is found from the trace, or has its usual value.
pub data Settings {
  sleeping: Current? = none,
  threshold: Current? = none,
  usual_tail: Size? = none,
  longest_dip: Size? = none,
  // Unless this is given, nothing is taken for the modem's paging.
  longest_pulse: PulseLength? = none,
  // Added to the task log's times, since the phone's clock isn't the meter's.
  log_shift: Int = 0,
}

// `excess` is the current above the sleeping level, which is all that a task can be charged for.
// `wakes` includes the paging pulses, and `wake_spans` has the span of each.
pub type Night {
  pub readonly trace: Trace,
  pub readonly excess: Trace,
  pub readonly activity: Activity,
  pub readonly levels: Levels,
  pub readonly is_level_in_doubt: Bool,
  pub readonly usual_tail: Size,
  pub readonly longest_pulse: PulseLength?,
  pub readonly wakes: List<Wake>,
  pub readonly wake_spans: List<Span>,
}
  claim @wake_spans == @wakes.map(wake => wake.span) and are_in_order(@wake_spans)
  claim @excess.is_above(@trace, @levels.sleeping)
  claim every later in 0..@wakes.size {
    every earlier in 0..later { @wakes[earlier].span.to <= @wakes[later].span.from }
  }
  // No reading above the threshold is passed off as sleep.
  claim every reading in @trace.readings {
    if reading.current > @levels.threshold {
      any wake in @wakes { wake.span.covers(reading.span) }
    }
  }
  claim every wake in @wakes { tail.is_chosen(wake.tail, wake.span, wake.runs, @usual_tail) }
  // No wake-up overlooks a run, or takes one that isn't its own.
  claim every wake in @wakes {
    are_runs_of(wake.span, @wake_spans, @activity.runs, wake.runs)
  }

pub fn Night.new(
  take trace: Trace,
  runs: [Run],
  settings: Settings = Settings {},
  timing: Timing = :plain,
) -> Night {
  claim result.trace == old trace

  // Its runs are the log's, each moved by the shift and otherwise as it was logged.
  claim result.activity.runs.size == runs.size
  claim every i, run in runs {
    is_shifted(result.activity.runs[i], run, settings.log_shift, timing)
  }

  // A run in times of day isn't lost on the wrong day, if it would meet the trace on another.
  claim timing != :of_day or every run in result.activity.runs {
    run.span.overlaps(result.trace.span()) or misses_every_day(run.span, result.trace)
  }

  // Each wake-up is one whole stretch of high current, with only short dips in it.
  spec longest_dip = settings.longest_dip else usual_dip
  claim every wake in result.wakes {
    detect.is_awake_throughout(wake.span, result.trace, result.levels.threshold, longest_dip)
  }

  claim every i in 1..result.wakes.size {
    result.wakes[i].span.from - result.wakes[i - 1].span.to > longest_dip
  }

  // What's typed is what's used.
  claim if settings.sleeping is some(typed) { result.levels.sleeping == typed }
  claim if settings.threshold is some(typed) { result.levels.threshold == typed }
  claim if settings.usual_tail is some(typed) { result.usual_tail == typed }
  claim result.longest_pulse == settings.longest_pulse

  // A threshold that isn't typed is well clear of the sleeping level.
  claim settings.threshold is not none or result.levels.has_margin()

  // No task log can make the sleeping level higher than the current alone would give.
  claim if sleep_level.levels(old trace) returns alone {
    if settings.sleeping is none { result.levels.sleeping <= alone.sleeping }
  }

  activity = Activity(runs.map(run => {
    Run { ..run, span: timing.place(run.span.shifted(settings.log_shift), trace.end) }
  }))

  idle = activity.gaps(trace.span()).flat_map(gap => trace.readings_in(gap))
  levels = choose_levels(trace, idle, settings)
  is_level_in_doubt = settings.sleeping is none and sleep_level.is_level_in_doubt(trace, idle)
  spans = detect.wake_ups(trace, levels.threshold, settings.longest_dip else usual_dip)
  usual_tail = settings.usual_tail
    else tail.usual(spans.filter_map(span => tail.measure(span, runs_of(span, spans, activity))))
  wakes = wakes_at(spans, activity, usual_tail)
  excess = trace.above(levels.sleeping)
  longest_pulse = settings.longest_pulse
  Night {
    trace,
    excess,
    activity,
    levels,
    is_level_in_doubt,
    usual_tail,
    longest_pulse,
    wakes,
    wake_spans: spans,
  }
}

// A run in times of day may be moved by whole days too.
spec fn is_shifted(run: Run, logged: Run, shift: Int, timing: Timing) -> Bool {
  moved = run.span.from - logged.span.from
  run.task == logged.task
    and run.uses_radio == logged.uses_radio
    and run.span.to == logged.span.to + moved
    and if timing == :of_day { (moved - shift) % day == 0 } else { moved == shift }
}

spec fn misses_every_day(span: Span, trace: Trace) -> Bool {
  every days: Int {
    max(span.from + days * day, 0) >= min(span.to + days * day, trace.end)
  }
}

// The threshold follows the sleeping level, unless it has been set too.
fn choose_levels(trace: Trace, idle: [Reading], settings: Settings) -> Levels {
  levels = sleep_level.levels(trace, idle: idle, typed: settings.sleeping)
  Levels { ..levels, threshold: settings.threshold else levels.threshold }
}

fn wakes_at(spans: [Span], activity: Activity, usual_tail: Size) -> List<Wake> {
  proved require are_in_order(spans)
  claim result.size == spans.size and every i, wake in result { wake.span == spans[i] }
  claim every wake in result { tail.is_chosen(wake.tail, wake.span, wake.runs, usual_tail) }
  claim every wake in result { are_runs_of(wake.span, spans, activity.runs, wake.runs) }

  spans.map(span => {
    runs = runs_of(span, spans, activity)
    Wake(span, runs, tail.choose(span, runs, usual_tail))
  })
}

// The wake-ups that overlap a span.
pub fn Night.wakes_in(self, span: Span) -> [Wake] {
  claim identical(result, @wakes.filter(wake => wake.span.overlaps(span)))

  if span.from == span.to { return [] }
  first = @wakes.partition_point(wake => wake.span.to <= span.from)
  past_last = max(first, @wakes.partition_point(wake => wake.span.from < span.to))

  // Those that overlap are all together, between those that are earlier and those that are later.
  prove every wake in @wakes[..first] { not wake.span.overlaps(span) }
  prove every wake in @wakes[first..past_last] { wake.span.overlaps(span) }
  prove identical(@wakes[..], @wakes[..first] + @wakes[first..past_last] + @wakes[past_last..])
  @wakes[first..past_last]
}

// The runs that belong to no wake-up. Many of them suggest that the two clocks disagree.
pub fn Night.stray_run_count(self) -> Int {
  claim result == @activity.runs.count(run => every wake_up in @wake_spans {
    not belongs(run, wake_up, @wake_spans)
  })

  @activity.runs.count(run => belonging.is_stray(run, @wake_spans))
}
