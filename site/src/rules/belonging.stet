// Which wake-ups a run belongs to. `all` is always the whole night's wake-ups, in order.
import ./activity { Activity, Run }
import ./span { Span, are_in_order, second }

// A meter that reads once a second can miss a short radio run, and first see its tail this long
// after it has ended.
pub const longest_lag = 1 * second

// A run belongs to each wake-up that it overlaps. If it used the radio, it also belongs to the next
// after its end, so long as that begins within a second.
pub spec fn belongs(run: Run, wake_up: Span, all: [Span]) -> Bool {
  run.span.overlaps(wake_up)
    or (run.uses_radio
      and 0 <= wake_up.from - run.span.to <= second
      and every other in all { other.from < run.span.to or wake_up.from <= other.from })
}

// This is the only code for that rule. The run needn't be one that was logged.
pub fn would_belong(run: Run, wake_up: Span, all: [Span]) -> Bool {
  proved require are_in_order(all)
  claim result == belongs(run, wake_up, all)

  if run.span.overlaps(wake_up) { return true }
  is_just_before = wake_up.from - longest_lag <= run.span.to <= wake_up.from
  if not (run.uses_radio and is_just_before) { return false }
  next = all.get(all.partition_point(span => span.from < run.span.to)) else return true
  wake_up.from <= next.from
}

// The runs of a task log that belong to a wake-up.
pub fn runs_of(wake_up: Span, all: [Span], log: Activity) -> List<Run> {
  proved require are_in_order(all) and wake_up.from < wake_up.to
  claim are_runs_of(wake_up, all, log.runs, result)

  // A span leaves out its end, so a run that ends just `longest_lag` before the wake-up has its
  // last microsecond one before that.
  earliest_last_moment = wake_up.from - longest_lag - 1
  nearby = log.during(Span { from: earliest_last_moment, to: wake_up.to })
  nearby.filter(run => would_belong(run, wake_up, all))
}

pub spec fn are_runs_of(wake_up: Span, all: [Span], logged: [Run], found: [Run]) -> Bool {
  (every run in logged { found.has(run) == belongs(run, wake_up, all) })
    and every run in found { logged.has(run) }
}

pub fn is_stray(run: Run, all: [Span]) -> Bool {
  proved require are_in_order(all)
  claim result == every wake_up in all { not belongs(run, wake_up, all) }

  // If it belongs to any wake-up, it belongs to the first that ends after its start.
  first = all.get(all.partition_point(span => span.to <= run.span.from)) else return true
  not would_belong(run, first, all)
}
