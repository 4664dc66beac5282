// A trace and its task log, lined up with each other.
import ./activity { Activity, Run }
import ./detect { Levels }
import ./span { Span, millisecond, second }
import ./tail
import ./trace { Current, Reading, Trace }
import ./wake { Wake }

// A connected radio listens a few times a second, and may nap in between.
pub const usual_dip = 500 * millisecond

// What's none is found from the trace, or has its usual value.
pub data Settings {
  sleeping: Current? = none,
  threshold: Current? = none,
  usual_tail: Size? = none,
  longest_dip: Size? = none,
  // Added to the task log's times, since the phone's clock isn't the meter's.
  log_shift: Int = 0,
}

// `excess` is the current above the sleeping level, which is all that a task can be charged for.
pub type Night {
  pub readonly trace: Trace,
  pub readonly excess: Trace,
  pub readonly activity: Activity,
  pub readonly levels: Levels,
  pub readonly is_level_in_doubt: Bool,
  pub readonly usual_tail: Size,
  pub readonly wakes: List<Wake>,
}
  claim @excess.is_above(@trace, @levels.sleeping)
  claim every later in 0..@wakes.size {
    every earlier in 0..later { @wakes[earlier].span.to <= @wakes[later].span.from }
  }
  // No wake-up overlooks a run, or takes one that isn't its own.
  claim every wake in @wakes {
    every run in @activity.runs { wake.runs.has(run) == belongs(run, wake.span, @wakes) }
  }

// A run belongs to each wake-up that it overlaps. If it overlaps none and used the radio, it
// belongs to the next, so long as that begins within a second of its end.
pub spec fn belongs(run: Run, wake_up: Span, wakes: [Wake]) -> Bool {
  run.span.overlaps(wake_up)
    or (run.uses_radio and 0 <= wake_up.from - run.span.to <= second and every other in wakes {
      other.span.to <= run.span.from or wake_up.from <= other.span.from
    })
}

pub fn Night.new(take trace: Trace, runs: [Run], settings: Settings = Settings {}) -> Night {
  claim result.trace == old trace

  // No task log can make the sleeping level higher than the current alone would give.
  claim if detect.levels(old trace) returns alone {
    if settings.sleeping is none { result.levels.sleeping <= alone.sleeping }
  }

  activity = Activity(runs.map(run => Run { ..run, span: run.span.shifted(settings.log_shift) }))
  idle = activity.gaps(trace.span()).flat_map(gap => trace.readings_in(gap))
  levels = choose_levels(trace, idle, settings)
  is_level_in_doubt = settings.sleeping is none and detect.is_level_in_doubt(trace, idle)
  spans = detect.wake_ups(trace, levels.threshold, settings.longest_dip else usual_dip)
  usual_tail = settings.usual_tail
    else tail.usual(spans.filter_map(span => tail.measure(span, activity.during(span))))
  wakes = spans.map(span => wake_at(span, activity, usual_tail))
  excess = trace.above(levels.sleeping)
  Night { trace, excess, activity, levels, is_level_in_doubt, usual_tail, wakes }
}

// The threshold follows the sleeping level, unless it has been set too.
fn choose_levels(trace: Trace, idle: [Reading], settings: Settings) -> Levels {
  levels = detect.levels(trace, idle: idle, typed: settings.sleeping)
  Levels { ..levels, threshold: settings.threshold else levels.threshold }
}

// A tail is at least the usual one, and the end of the wake-up cuts short one that's too long.
fn wake_at(span: Span, activity: Activity, usual_tail: Size) -> Wake {
  runs = activity.during(span)
  Wake(span, runs, max(usual_tail, tail.measure(span, runs) else 0))
}

// The wake-ups that overlap a span.
pub fn Night.wakes_in(self, span: Span) -> [Wake] {
  first = @wakes.partition_point(wake => wake.span.to <= span.from)
  past_last = max(first, @wakes.partition_point(wake => wake.span.from < span.to))
  @wakes[first..past_last]
}

// The runs that fall outside every wake-up. Many of them suggest that the two clocks disagree.
pub fn Night.stray_run_count(self) -> Int {
  @activity.runs.count(run => @wakes_in(run.span).is_empty())
}
