// A night with some fixes tried on it. It's worked out once, and any selection is then read off.
// saving.stet says when to use this, and not `removal`.
import ./activity { Activity, Run }
import ./belonging { belongs, runs_of, would_belong }
import ./fixes { Fixes }
import ./night { Night }
import ./removal
import ./saving { Capacity, Outlook, standby_hours }
import ./span { Span, are_in_order, second }
import ./trace { all_count, excess_is_part, parts_add_up }
import ./wake { Wake, needs, needs_moment, needs_some_moment }

part proofs/trial

// Whether the log's run at this position remains, and belongs to a wake-up once it's been stopped.
spec fn stays_in(wake: Wake, night: Night, fixes: Fixes, at: Int) -> Bool {
  fixes.keeps(night.activity.runs, at)
    and belongs(fixes.until_stopped(night.activity.runs[at]), wake.span, night.wake_spans)
}

spec fn keeps_a_run(wake: Wake, night: Night, fixes: Fixes) -> Bool {
  any at in 0..night.activity.runs.size { stays_in(wake, night, fixes, at) }
}

spec fn loses_a_run(wake: Wake, night: Night, fixes: Fixes) -> Bool {
  any at, run in night.activity.runs {
    belongs(run, wake.span, night.wake_spans) and not stays_in(wake, night, fixes, at)
  }
}

// Some task pays for this moment of a wake-up, and no remaining run needs it.
spec fn is_spare_in(wake: Wake, night: Night, fixes: Fixes, time: Int) -> Bool {
  opaque

  wake.is_paid_for(time) and every at, run in night.activity.runs {
    not (stays_in(wake, night, fixes, at)
      and needs_moment(fixes.until_stopped(run), time, wake.span, fixes.shortened(wake.tail)))
  }
}

spec fn is_spare_with_fixes(night: Night, fixes: Fixes, time: Int) -> Bool {
  any wake in night.wakes { is_spare_in(wake, night, fixes, time) }
}

spec fn is_avoided(wake: Wake, night: Night, fixes: Fixes) -> Bool {
  every time in wake.span.from..wake.span.to { is_spare_in(wake, night, fixes, time) }
}

spec fn saved(night: Night, fixes: Fixes, span: Span) -> Int {
  night.excess.drawn_when(span, time => is_spare_with_fixes(night, fixes, time))
}

// `more` has each fix that `fewer` has, or else a tick for that fix's task.
spec fn includes(more: Fixes, fewer: Fixes) -> Bool {
  (fewer.release_after is none or more.release_after == fewer.release_after) and every task: Text {
    more.removed.has(task)
      or (not fewer.removed.has(task)
        and (not fewer.keep_one_in.has(task)
          or more.keep_one_in.get(task) == fewer.keep_one_in.get(task))
        and (not fewer.stop_after.has(task)
          or more.stop_after.get(task) == fewer.stop_after.get(task)))
  }
}

// Adding a fix never lowers the saving.
pub proof fn more_fixes_save_no_less(night: Night, span: Span, fewer: Fixes, more: Fixes) {
  require includes(more, fewer)
  claim saved(night, fewer, span) <= saved(night, more, span)

  // A run that stays in a wake-up with more fixes stays with fewer too, and then needs no less.
  prove every time in span.from..span.to {
    if is_spare_with_fixes(night, fewer, time) { is_spare_with_fixes(night, more, time) }
  } by {
    prove every wake in night.wakes {
      if is_spare_in(wake, night, fewer, time) { is_spare_in(wake, night, more, time) }
    }
  }
}

// However a task's runs are thinned and stopped, ticking it in place of that saves no less.
pub proof fn ticking_saves_most(night: Night, span: Span, task: Text, eased: Fixes, ticked: Fixes) {
  require ticked.removed.has(task) and ticked.release_after == eased.release_after
  require every other: Text {
    other == task
      or (ticked.removed.has(other) == eased.removed.has(other)
        and ticked.keep_one_in.get(other) == eased.keep_one_in.get(other)
        and ticked.stop_after.get(other) == eased.stop_after.get(other))
  }

  claim saved(night, eased, span) <= saved(night, ticked, span)

  more_fixes_save_no_less(night, span, eased, ticked)
}

spec fn is_ticks_alone(fixes: Fixes) -> Bool {
  fixes.keep_one_in.is_empty() and fixes.stop_after.is_empty() and fixes.release_after is none
}

// Ticks alone save just what "Gain without" goes by, so all that's proved of that holds for them.
pub proof fn ticks_are_removals(night: Night, span: Span, fixes: Fixes) {
  require is_ticks_alone(fixes)
  claim saved(night, fixes, span) == removal.spare_charge(night, span, fixes.removed)

  prove every time in span.from..span.to {
    is_spare_with_fixes(night, fixes, time) == removal.is_spare_without(night, time, fixes.removed)
  }
}

// What the fixes do to one wake-up.
data Outcome { span: Span, freed: List<Span>, is_avoided: Bool, is_still_needed: Bool }

spec fn Outcome.is_of(self, wake: Wake, night: Night, fixes: Fixes) -> Bool {
  @span == wake.span
    and are_in_order(@freed)
    and (every part in @freed { wake.span.covers(part) })
    and (every time: Int {
      is_spare_in(wake, night, fixes, time) == any part in @freed { part.has(time) }
    })
    and @is_avoided == is_avoided(wake, night, fixes)
    and @is_still_needed == (loses_a_run(wake, night, fixes) and keeps_a_run(wake, night, fixes))
}

// The task log as the fixes leave it. The runs that remain have been stopped, and `cut_off` has the
// rest of each that was too long.
pub data Log { remaining: Activity, dropped: Activity, cut_off: Activity }

spec fn Log.is_of(self, runs: [Run], fixes: Fixes) -> Bool {
  (every at, run in runs {
    if fixes.keeps(runs, at) {
      @remaining.runs.has(fixes.until_stopped(run))
    } else {
      @dropped.runs.has(run)
    }
  })
    and (every left in @remaining.runs {
      any at, run in runs { fixes.keeps(runs, at) and left == fixes.until_stopped(run) }
    })
    and every gone in @dropped.runs {
      any at, run in runs { not fixes.keeps(runs, at) and gone == run }
    }
}

fn log_after(runs: [Run], fixes: Fixes) -> Log {
  claim result.is_of(runs, fixes)

  var remaining = List<Run>(), dropped = List<Run>(), cut_off = List<Run>()
  for at, remains in fixes.which_remain(runs) {
    invariant every i, done in runs[..at] {
      if fixes.keeps(runs, i) {
        remaining.has(fixes.until_stopped(done))
      } else {
        dropped.has(done)
      }
    }

    invariant every left in remaining {
      any i, done in runs { fixes.keeps(runs, i) and left == fixes.until_stopped(done) }
    }

    invariant every gone in dropped {
      any i, done in runs { not fixes.keeps(runs, i) and gone == done }
    }

    run = runs[at]
    if not remains {
      dropped.push(run)
      continue
    }

    left = fixes.until_stopped(run)
    rest = Span { from: left.span.to, to: run.span.to }
    if rest.length() > 0 { cut_off.push(Run { ..run, span: rest }) }
    remaining.push(left)
  }

  Log { remaining: Activity(remaining), dropped: Activity(dropped), cut_off: Activity(cut_off) }
}

fn outcome_of(wake: Wake, night: Night, fixes: Fixes, log: Log) -> Outcome {
  proved require night.wakes.has(wake) and log.is_of(night.activity.runs, fixes)
  claim result.is_of(wake, night, fixes)

  kept = runs_of(wake.span, night.wake_spans, log.remaining)
  has_lost = not runs_of(wake.span, night.wake_spans, log.dropped).is_empty()
    or wake.runs.any(run => not would_belong(fixes.until_stopped(run), wake.span, night.wake_spans))
  prove has_lost == loses_a_run(wake, night, fixes)
  prove are_kept(kept, wake, night, fixes)
  proof kept_runs_decide(kept, wake, night, fixes)
  Outcome {
    span: wake.span,
    freed: wake.freed_keeping_runs(kept, fixes.shortened(wake.tail)),
    is_avoided: kept.is_empty() and wake.is_all_paid_for(),
    is_still_needed: has_lost and not kept.is_empty(),
  }
}

pub type Trial {
  night: Frozen<Night>,
  fixes: Fixes,
  pub readonly log: Log,
  outcomes: List<Outcome>,
}
  claim @log.is_of(@night.activity.runs, @fixes)
  claim @outcomes.size == @night.wakes.size
  claim every i, outcome in @outcomes { outcome.is_of(@night.wakes[i], @night.value, @fixes) }

pub fn Trial.new(night: Frozen<Night>, fixes: Fixes) -> Trial {
  claim identical(result.night, night) and identical(result.fixes, fixes)

  log = log_after(night.activity.runs, fixes)
  outcomes = night.wakes.map(wake => outcome_of(wake, night.value, fixes, log))
  Trial { night, fixes, log, outcomes }
}

// The time in a span that the phone could have slept through.
pub fn Trial.freed(self, span: Span) -> List<Span> {
  // Each such moment is in one part, and the parts have no other moments.
  claim are_in_order(result) and every part in result { span.covers(part) }
  claim every time in span.from..span.to {
    is_spare_with_fixes(@night.value, @fixes, time) == any part in result { part.has(time) }
  }

  claim every part in result { spares_remaining_runs(@night.value, @fixes, part) }

  var parts = List<Span>()
  for i, outcome in @outcomes {
    invariant every part in parts {
      span.covers(part) and i > 0 and part.to <= @night.wakes[i - 1].span.to
    }

    invariant every time in span.from..span.to {
      (any done in @night.wakes[..i] { is_spare_in(done, @night.value, @fixes, time) })
        == any part in parts { part.has(time) }
    }

    parts.append(span.parts_of(outcome.freed))
  }

  prove every part in parts { spares_remaining_runs(@night.value, @fixes, part) } by {
    spare_time_is_not_needed(@night.value, @fixes, part)
  }

  parts
}

// No remaining run needs any of this part, in a wake-up that it belongs to.
spec fn spares_remaining_runs(night: Night, fixes: Fixes, part: Span) -> Bool {
  every wake in night.wakes {
    every at, run in night.activity.runs {
      if stays_in(wake, night, fixes, at) {
        not needs(
          fixes.until_stopped(run),
          part.within(wake.span),
          wake.span,
          fixes.shortened(wake.tail),
        )
      }
    }
  }
}

pub fn Trial.outlook(self, span: Span, capacity: Capacity) -> Outlook {
  claim result.saved == saved(@night.value, @fixes, span)

  // No fix saves any of the sleeping level, or leaves the phone drawing less than nothing.
  claim 0 <= result.saved <= @night.excess.drawn(span) <= @night.trace.drawn(span)

  spec drawn = @night.trace.drawn(span)
  claim identical(result.before, standby_hours(capacity, drawn, span))
  claim identical(result.after, standby_hours(capacity, drawn - result.saved, span))

  parts = @freed(span)
  proof parts_add_up(
    @night.excess,
    parts,
    span,
    time => is_spare_with_fixes(@night.value, @fixes, time),
  )
  proof saving_is_part(@night.value, @fixes, span)
  proof excess_is_part(@night.excess, @night.trace, @night.levels.sleeping, span)
  charge = parts.sum(part => @night.excess.charge(part))
  Outlook(@night.trace.charge(span), charge, span, capacity)
}

// How many of the wake-ups that touch a span wouldn't have happened at all.
pub fn Trial.avoided_count(self, span: Span) -> Int {
  claim result == @night.wakes.count(
    wake => wake.span.overlaps(span) and is_avoided(wake, @night.value, @fixes)
  )

  // None is counted that's outside the span, or that a remaining run belongs to.
  claim result <= @night.wakes.count(
    wake => wake.span.overlaps(span) and not keeps_a_run(wake, @night.value, @fixes)
  )

  @outcomes.count(outcome => outcome.span.overlaps(span) and outcome.is_avoided)
}

// The first wake-up to begin within a second of a remaining radio run's end may be that run's tail.
// So it's never called avoided, whatever else the run overlaps.
pub proof fn tail_is_not_avoided(night: Night, fixes: Fixes, at: Int, next: Int) {
  require 0 <= at < night.activity.runs.size and fixes.keeps(night.activity.runs, at)
  require night.activity.runs[at].uses_radio and 0 <= next < night.wakes.size

  spec end = fixes.until_stopped(night.activity.runs[at]).span.to

  require 0 <= night.wakes[next].span.from - end <= second
  require every earlier in 0..next { night.wakes[earlier].span.from < end }

  claim not is_avoided(night.wakes[next], night, fixes)
}

// How many of them lose a run, and would still have happened for another.
pub fn Trial.still_needed_count(self, span: Span) -> Int {
  claim result == @night.wakes.count(
    wake => wake.span.overlaps(span)
      and loses_a_run(wake, @night.value, @fixes)
      and keeps_a_run(wake, @night.value, @fixes)
  )

  @outcomes.count(outcome => outcome.span.overlaps(span) and outcome.is_still_needed)
}
