// What would be saved without some of the tasks, and what that does for standby time.
import ./activity { Run, tasks_of }
import ./night { Night, belongs }
import ./span { Span, are_in_order, second }
import ./trace { all_count, excess_is_part, parts_add_up }
import ./wake { Wake, needs }

part proofs/saving

pub type Capacity = Int where 1 <= it <= 100_000, "Give a capacity from 1 to 100,000 mAh."

// The time in a span that the phone could have slept through without these tasks.
pub fn freed(night: Night, span: Span, removed: Set<Text>) -> List<Span> {
  // Each such moment is in one part, and the parts have no other moments.
  claim are_in_order(result)
  claim every part in result { span.covers(part) }
  claim every time in span.from..span.to {
    is_spare(night, time, removed) == any part in result { part.has(time) }
  }

  claim every part in result { spares_the_rest(night, removed, part) }

  var parts = List<Span>()
  wakes = night.wakes_in(span)
  for i, wake in wakes {
    invariant are_in_order(parts)
    invariant every part in parts {
      span.covers(part) and i > 0 and part.to <= wakes[i - 1].span.to
    }

    invariant every time in span.from..span.to {
      (any done in wakes[..i] { done.is_spare(time, removed) })
        == any part in parts { part.has(time) }
    }

    invariant every part in parts { spares_the_rest(night, removed, part) }

    parts.append(span.parts_of(wake.freed_by(removed)))
  }

  parts
}

spec fn is_spare(night: Night, time: Int, removed: Set<Text>) -> Bool {
  any wake in night.wakes { wake.is_spare(time, removed) }
}

// No task that remains, and that belongs to the same wake-up, needs any of this part of it.
spec fn spares_the_rest(night: Night, removed: Set<Text>, part: Span) -> Bool {
  any wake in night.wakes { spares_the_rest_of(wake, night, removed, part) }
}

spec fn spares_the_rest_of(wake: Wake, night: Night, removed: Set<Text>, part: Span) -> Bool {
  wake.span.from <= part.from and part.to <= wake.span.to and every run in night.activity.runs {
    if belongs(run, wake.span, night.wakes) and not removed.has(run.task) {
      not needs(run, part, wake.span, wake.tail)
    }
  }
}

// The charge above the sleeping level in the time that's freed.
pub fn charge(night: Night, span: Span, removed: Set<Text>) -> Int {
  claim result == spare_charge(night, span, removed)
  claim result >= 0

  parts = freed(night, span, removed)
  proof parts_add_up(night.excess, parts, span, time => is_spare(night, time, removed))
  parts.sum(part => night.excess.charge(part))
}

// What "saved" means in every claim. It goes a microsecond at a time, so none is credited twice.
spec fn spare_charge(night: Night, span: Span, removed: Set<Text>) -> Int {
  night.excess.drawn_when(span, time => is_spare(night, time, removed))
}

// Tasks that are removed one at a time are never credited with more, between them, than removing
// them together saves. So no charge is credited to two of them.
pub proof fn none_is_credited_to_both(
  night: Night,
  span: Span,
  one: Set<Text>,
  other: Set<Text>,
  both: Set<Text>,
) {
  require every task in one { both.has(task) and not other.has(task) }
  require every task in other { both.has(task) }
  claim spare_charge(night, span, one) + spare_charge(night, span, other)
    <= spare_charge(night, span, both)

  prove every time in span.from..span.to {
    Int(is_spare(night, time, one)) + Int(is_spare(night, time, other))
      <= Int(is_spare(night, time, both))
  } by {
    spare_for_one(night, time, one, other, both)
  }
}

// How many of the wake-ups that touch a span wouldn't have happened at all.
pub fn avoided_count(night: Night, span: Span, removed: Set<Text>) -> Int {
  claim result
    == night.wakes.count(wake => wake.span.overlaps(span) and wake.is_avoided_by(removed))

  // None is counted that's outside the span, or that a remaining task had a run in.
  claim result
    <= night.wakes.count(wake => wake.span.overlaps(span) and not has_kept(removed, wake, night))

  prove every wake in night.wakes {
    if wake.is_avoided_by(removed) { not has_kept(removed, wake, night) }
  }

  night.wakes_in(span).count(wake => wake.is_avoided_by(removed))
}

// The first wake-up to begin within a second of a radio run's end may be that run's tail. So it's
// never called avoided while the task remains, whatever else the run overlaps.
pub proof fn tail_is_not_avoided(night: Night, removed: Set<Text>, run: Run, at: Int) {
  require night.activity.runs.has(run) and run.uses_radio and not removed.has(run.task)
  require 0 <= at < night.wakes.size and 0 <= night.wakes[at].span.from - run.span.to <= second
  require every earlier in 0..at { night.wakes[earlier].span.from < run.span.to }
  claim not night.wakes[at].is_avoided_by(removed)
}

// How many of them had one of these tasks, and would still have happened for another.
pub fn still_needed_count(night: Night, span: Span, removed: Set<Text>) -> Int {
  claim result == night.wakes.count(
    wake => wake.span.overlaps(span)
      and has_removed(removed, wake, night)
      and has_kept(removed, wake, night)
  )

  prove every wake in night.wakes {
    is_still_needed(wake, removed)
      == (has_removed(removed, wake, night) and has_kept(removed, wake, night))
  }

  night.wakes_in(span).count(wake => is_still_needed(wake, removed))
}

fn is_still_needed(wake: Wake, removed: Set<Text>) -> Bool {
  wake.runs.any(run => removed.has(run.task)) and wake.runs.any(run => not removed.has(run.task))
}

spec fn has_removed(removed: Set<Text>, wake: Wake, night: Night) -> Bool {
  any run in night.activity.runs {
    belongs(run, wake.span, night.wakes) and removed.has(run.task)
  }
}

spec fn has_kept(removed: Set<Text>, wake: Wake, night: Night) -> Bool {
  any run in night.activity.runs {
    belongs(run, wake.span, night.wakes) and not removed.has(run.task)
  }
}

// The other task that needs the most of the charge that this one pays for, if any needs some.
pub fn closest_companion(night: Night, span: Span, task: Str) -> Text? {
  var shared = Map<Text, Int>()
  for wake in night.wakes_in(span) {
    for slice in wake.slices {
      if not slice.span.overlaps(span) or not slice.payers.has(task) { continue }
      excess = night.excess.charge(slice.span.within(span))
      for other in slice.needed_by {
        if other != task and excess > 0 { shared.get_or_insert(other, 0) += excess }
      }
    }
  }

  shared.map((other, needed) => (other, needed)).max_by(((_, needed)) => needed)?.0
}

// How long a full battery would last if the phone kept drawing this charge in each such span. It's
// none if nothing is drawn.
pub fn standby_hours(capacity: Capacity, drawn: Int, span: Span) -> F64? {
  claim (result is none) == (drawn <= 0)

  if drawn <= 0 { return none }
  milliamperes = F64(drawn) / F64(span.length()) / 1000.0
  F64(capacity) / milliamperes
}

// Standby time as measured, and as it would be with some of the charge saved.
pub data Outlook { saved: Int, before: F64?, after: F64? }

pub fn Outlook.new(measured: Int, saved: Int, span: Span, capacity: Capacity) -> Outlook {
  Outlook {
    saved,
    before: standby_hours(capacity, measured, span),
    after: standby_hours(capacity, measured - saved, span),
  }
}

pub fn outlook(night: Night, span: Span, removed: Set<Text>, capacity: Capacity) -> Outlook {
  claim result.saved == spare_charge(night, span, removed)

  // No removal saves any of the sleeping level, or leaves the phone drawing less than nothing.
  claim 0 <= result.saved <= night.excess.drawn(span) <= night.trace.drawn(span)

  spec drawn = night.trace.drawn(span)
  claim identical(result.before, standby_hours(capacity, drawn, span))
  claim identical(result.after, standby_hours(capacity, drawn - result.saved, span))

  // Saving nothing gains no hours.
  claim if result.saved == 0 { identical(result.after, result.before) }

  proof all_count(night.excess, span, _ => true)
  proof excess_is_part(night.excess, night.trace, night.levels.sleeping, span)
  Outlook(night.trace.charge(span), charge(night, span, removed), span, capacity)
}

// It's none if nothing would be left to drain the battery.
pub fn Outlook.hours_gained(self) -> F64? { (try @after) - (try @before) }

expect standby_hours(4000, 8000 * 60, Span { from: 10, to: 70 }) == 500.0
expect standby_hours(4000, 0, Span { from: 10, to: 10 }) is none
