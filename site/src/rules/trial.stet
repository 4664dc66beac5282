// A night with some fixes tried on it. It's worked out once, and any selection is then read off.
import ./activity { Activity, Run }
import ./fixes { Fixes }
import ./night { Night, belongs }
import ./saving { Capacity, Outlook, standby_hours }
import ./span { Span, are_in_order, second }
import ./trace { all_count, excess_is_part, parts_add_up }
import ./wake { Wake, needs_moment }

// Whether the log's run at this position remains, and belongs to a wake-up once it's been stopped.
spec fn stays_in(wake: Wake, night: Night, fixes: Fixes, at: Int) -> Bool {
  fixes.keeps(night.activity.runs, at)
    and belongs(fixes.stopped(night.activity.runs[at]), wake.span, night.wakes)
}

spec fn keeps_a_run(wake: Wake, night: Night, fixes: Fixes) -> Bool {
  any at in 0..night.activity.runs.size { stays_in(wake, night, fixes, at) }
}

spec fn loses_a_run(wake: Wake, night: Night, fixes: Fixes) -> Bool {
  any at, run in night.activity.runs {
    belongs(run, wake.span, night.wakes) and not stays_in(wake, night, fixes, at)
  }
}

// Some task pays for this moment of a wake-up, and no remaining run needs it.
spec fn is_spare_in(wake: Wake, night: Night, fixes: Fixes, time: Int) -> Bool {
  opaque

  wake.is_paid_for(time) and every at, run in night.activity.runs {
    not (stays_in(wake, night, fixes, at)
      and needs_moment(fixes.stopped(run), time, wake.span, fixes.shortened(wake.tail)))
  }
}

spec fn is_spare(night: Night, fixes: Fixes, time: Int) -> Bool {
  any wake in night.wakes { is_spare_in(wake, night, fixes, time) }
}

spec fn is_avoided(wake: Wake, night: Night, fixes: Fixes) -> Bool {
  every time in wake.span.from..wake.span.to { is_spare_in(wake, night, fixes, time) }
}

spec fn saved(night: Night, fixes: Fixes, span: Span) -> Int {
  night.excess.drawn_when(span, time => is_spare(night, fixes, time))
}

// What the fixes do to one wake-up.
data Outcome { span: Span, freed: List<Span>, is_avoided: Bool, is_still_needed: Bool }

spec fn Outcome.is_of(self, wake: Wake, night: Night, fixes: Fixes) -> Bool {
  @span == wake.span
    and are_in_order(@freed)
    and (every part in @freed { wake.span.covers(part) })
    and (every time: Int {
      is_spare_in(wake, night, fixes, time) == any part in @freed { part.has(time) }
    })
    and @is_avoided == is_avoided(wake, night, fixes)
    and @is_still_needed == (loses_a_run(wake, night, fixes) and keeps_a_run(wake, night, fixes))
}

// The task log as the fixes leave it. The runs that remain have been stopped, and `cut_off` has the
// rest of each that was too long.
pub data Log { remaining: Activity, dropped: Activity, cut_off: Activity }

spec fn Log.is_of(self, runs: [Run], fixes: Fixes) -> Bool {
  (every at, run in runs {
    if fixes.keeps(runs, at) {
      @remaining.runs.has(fixes.stopped(run))
    } else {
      @dropped.runs.has(run)
    }
  })
    and (every left in @remaining.runs {
      any at, run in runs { fixes.keeps(runs, at) and left == fixes.stopped(run) }
    })
    and every gone in @dropped.runs {
      any at, run in runs { not fixes.keeps(runs, at) and gone == run }
    }
}

fn log_after(runs: [Run], fixes: Fixes) -> Log {
  claim result.is_of(runs, fixes)

  var remaining = List<Run>(), dropped = List<Run>(), cut_off = List<Run>()
  for at, remains in fixes.which_remain(runs) {
    run = runs[at]
    if not remains {
      dropped.push(run)
      continue
    }

    left = fixes.stopped(run)
    rest = Span { from: left.span.to, to: run.span.to }
    if rest.length() > 0 { cut_off.push(Run { ..run, span: rest }) }
    remaining.push(left)
  }

  Log { remaining: Activity(remaining), dropped: Activity(dropped), cut_off: Activity(cut_off) }
}

fn outcome_of(wake: Wake, night: Night, fixes: Fixes, log: Log) -> Outcome {
  proved require night.wakes.has(wake) and log.is_of(night.activity.runs, fixes)
  claim result.is_of(wake, night, fixes)

  kept = night.runs_among(log.remaining, wake.span)
  has_lost = not night.runs_among(log.dropped, wake.span).is_empty()
    or wake.runs.any(run => not night.would_belong(fixes.stopped(run), wake.span))
  Outcome {
    span: wake.span,
    freed: wake.freed_beside(kept, fixes.shortened(wake.tail)),
    is_avoided: kept.is_empty() and wake.is_all_paid_for(),
    is_still_needed: has_lost and not kept.is_empty(),
  }
}

pub type Trial {
  night: Frozen<Night>,
  fixes: Fixes,
  pub readonly log: Log,
  outcomes: List<Outcome>,
}
  claim @log.is_of(@night.activity.runs, @fixes)
  claim @outcomes.size == @night.wakes.size
  claim every i, outcome in @outcomes { outcome.is_of(@night.wakes[i], @night.value, @fixes) }

pub fn Trial.new(night: Frozen<Night>, fixes: Fixes) -> Trial {
  claim identical(result.night, night) and identical(result.fixes, fixes)

  log = log_after(night.activity.runs, fixes)
  outcomes = night.wakes.map(wake => outcome_of(wake, night.value, fixes, log))
  Trial { night, fixes, log, outcomes }
}

// The time in a span that the phone could have slept through.
pub fn Trial.freed(self, span: Span) -> List<Span> {
  // Each such moment is in one part, and the parts have no other moments.
  claim are_in_order(result) and every part in result { span.covers(part) }
  claim every time in span.from..span.to {
    is_spare(@night.value, @fixes, time) == any part in result { part.has(time) }
  }

  var parts = List<Span>()
  for outcome in @outcomes { parts.append(span.parts_of(outcome.freed)) }
  parts
}

pub fn Trial.outlook(self, span: Span, capacity: Capacity) -> Outlook {
  claim result.saved == saved(@night.value, @fixes, span)

  // No fix saves any of the sleeping level, or leaves the phone drawing less than nothing.
  claim 0 <= result.saved <= @night.excess.drawn(span) <= @night.trace.drawn(span)

  spec drawn = @night.trace.drawn(span)
  claim identical(result.before, standby_hours(capacity, drawn, span))
  claim identical(result.after, standby_hours(capacity, drawn - result.saved, span))

  charge = @freed(span).sum(part => @night.excess.charge(part))
  Outlook(@night.trace.charge(span), charge, span, capacity)
}

// How many of the wake-ups that touch a span wouldn't have happened at all.
pub fn Trial.avoided_count(self, span: Span) -> Int {
  claim result == @night.wakes.count(
    wake => wake.span.overlaps(span) and is_avoided(wake, @night.value, @fixes)
  )

  // None is counted that's outside the span, or that a remaining run belongs to.
  claim result <= @night.wakes.count(
    wake => wake.span.overlaps(span) and not keeps_a_run(wake, @night.value, @fixes)
  )

  @outcomes.count(outcome => outcome.span.overlaps(span) and outcome.is_avoided)
}

// The first wake-up to begin within a second of a remaining radio run's end may be that run's tail.
// So it's never called avoided, whatever else the run overlaps.
pub proof fn tail_is_not_avoided(night: Night, fixes: Fixes, at: Int, next: Int) {
  require 0 <= at < night.activity.runs.size and fixes.keeps(night.activity.runs, at)
  require night.activity.runs[at].uses_radio and 0 <= next < night.wakes.size

  spec end = fixes.stopped(night.activity.runs[at]).span.to

  require 0 <= night.wakes[next].span.from - end <= second
  require every earlier in 0..next { night.wakes[earlier].span.from < end }

  claim not is_avoided(night.wakes[next], night, fixes)
}

// How many of them lose a run, and would still have happened for another.
pub fn Trial.still_needed_count(self, span: Span) -> Int {
  claim result == @night.wakes.count(
    wake => wake.span.overlaps(span)
      and loses_a_run(wake, @night.value, @fixes)
      and keeps_a_run(wake, @night.value, @fixes)
  )

  @outcomes.count(outcome => outcome.span.overlaps(span) and outcome.is_still_needed)
}
