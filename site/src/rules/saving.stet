// What would be saved without some of the tasks, and what that does for standby time.
import ./activity { Run, tasks_of }
import ./belonging { belongs }
import ./night { Night }
import ./span { Span, are_in_order, second }
import ./trace { all_count, excess_is_part, parts_add_up }
import ./wake { Wake, needs }

part proofs/saving

pub type Capacity = Int where 1 <= it <= 100_000, "Give a capacity from 1 to 100,000 mAh."

// The time in a span that the phone could have slept through without these tasks.
fn freed(night: Night, span: Span, removed: Set<Text>) -> List<Span> {
  // Each such moment is in one part, and the parts have no other moments.
  claim are_in_order(result)
  claim every part in result { span.covers(part) }
  claim every time in span.from..span.to {
    is_spare(night, time, removed) == any part in result { part.has(time) }
  }

  claim every part in result { spares_the_rest(night, removed, part) }

  var parts = List<Span>()
  wakes = night.wakes_in(span)
  for i, wake in wakes {
    invariant are_in_order(parts)
    invariant every part in parts {
      span.covers(part) and i > 0 and part.to <= wakes[i - 1].span.to
    }

    invariant every time in span.from..span.to {
      (any done in wakes[..i] { done.is_spare(time, removed) })
        == any part in parts { part.has(time) }
    }

    invariant every part in parts { spares_the_rest(night, removed, part) }

    parts.append(span.parts_of(wake.freed_by(removed)))
  }

  parts
}

pub spec fn is_spare(night: Night, time: Int, removed: Set<Text>) -> Bool {
  any wake in night.wakes { wake.is_spare(time, removed) }
}

// No task that remains, and that belongs to the same wake-up, needs any of this part of it.
spec fn spares_the_rest(night: Night, removed: Set<Text>, part: Span) -> Bool {
  any wake in night.wakes { spares_the_rest_of(wake, night, removed, part) }
}

spec fn spares_the_rest_of(wake: Wake, night: Night, removed: Set<Text>, part: Span) -> Bool {
  wake.span.from <= part.from and part.to <= wake.span.to and every run in night.activity.runs {
    if belongs(run, wake.span, night.wake_spans) and not removed.has(run.task) {
      not needs(run, part, wake.span, wake.tail)
    }
  }
}

// The charge above the sleeping level in the time that's freed.
pub fn charge(night: Night, span: Span, removed: Set<Text>) -> Int {
  claim result == spare_charge(night, span, removed)
  claim result >= 0

  parts = freed(night, span, removed)
  proof parts_add_up(night.excess, parts, span, time => is_spare(night, time, removed))
  parts.sum(part => night.excess.charge(part))
}

// What "saved" means in every claim. It goes a microsecond at a time, so none is credited twice.
pub spec fn spare_charge(night: Night, span: Span, removed: Set<Text>) -> Int {
  night.excess.drawn_when(span, time => is_spare(night, time, removed))
}

// Tasks that are removed one at a time are never credited with more, between them, than removing
// them together saves. So no charge is credited to two of them.
pub proof fn none_is_credited_to_both(
  night: Night,
  span: Span,
  one: Set<Text>,
  other: Set<Text>,
  both: Set<Text>,
) {
  require every task in one { both.has(task) and not other.has(task) }
  require every task in other { both.has(task) }
  claim spare_charge(night, span, one) + spare_charge(night, span, other)
    <= spare_charge(night, span, both)

  prove every time in span.from..span.to {
    Int(is_spare(night, time, one)) + Int(is_spare(night, time, other))
      <= Int(is_spare(night, time, both))
  } by {
    spare_for_one(night, time, one, other, both)
  }
}

// The other task that needs the most of the charge that this one pays for, if any needs some.
pub fn closest_companion(night: Night, span: Span, task: Str) -> Text? {
  var shared = Map<Text, Int>()
  for wake in night.wakes_in(span) {
    for slice in wake.slices {
      if not slice.span.overlaps(span) or not slice.payers.has(task) { continue }
      excess = night.excess.charge(slice.span.within(span))
      for other in slice.needed_by {
        if other != task and excess > 0 { shared.get_or_insert(other, 0) += excess }
      }
    }
  }

  shared.map((other, needed) => (other, needed)).max_by(((_, needed)) => needed)?.0
}

// How long a full battery would last if the phone kept drawing this charge in each such span. It's
// none if nothing is drawn.
pub fn standby_hours(capacity: Capacity, drawn: Int, span: Span) -> F64? {
  claim (result is none) == (drawn <= 0)

  if drawn <= 0 { return none }
  milliamperes = F64(drawn) / F64(span.length()) / 1000.0
  F64(capacity) / milliamperes
}

// Standby time as measured, and as it would be with some of the charge saved.
pub data Outlook { saved: Int, before: F64?, after: F64? }

pub fn Outlook.new(measured: Int, saved: Int, span: Span, capacity: Capacity) -> Outlook {
  Outlook {
    saved,
    before: standby_hours(capacity, measured, span),
    after: standby_hours(capacity, measured - saved, span),
  }
}

pub fn outlook(night: Night, span: Span, removed: Set<Text>, capacity: Capacity) -> Outlook {
  claim result.saved == spare_charge(night, span, removed)

  // No removal saves any of the sleeping level, or leaves the phone drawing less than nothing.
  claim 0 <= result.saved <= night.excess.drawn(span) <= night.trace.drawn(span)

  spec drawn = night.trace.drawn(span)
  claim identical(result.before, standby_hours(capacity, drawn, span))
  claim identical(result.after, standby_hours(capacity, drawn - result.saved, span))

  // Saving nothing gains no hours.
  claim if result.saved == 0 { identical(result.after, result.before) }

  proof all_count(night.excess, span, _ => true)
  proof excess_is_part(night.excess, night.trace, night.levels.sleeping, span)
  Outlook(night.trace.charge(span), charge(night, span, removed), span, capacity)
}

// It's none if nothing would be left to drain the battery.
pub fn Outlook.hours_gained(self) -> F64? { (try @after) - (try @before) }

expect standby_hours(4000, 8000 * 60, Span { from: 10, to: 70 }) == 500.0
expect standby_hours(4000, 0, Span { from: 10, to: 10 }) is none
