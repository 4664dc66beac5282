// What would be saved without some whole tasks. saving.stet says when to use this, and not `trial`.
import ./belonging { belongs }
import ./night { Night }
import ./saving { Capacity, Outlook, standby_hours }
import ./span { Span, are_in_order }
import ./trace { all_count, excess_is_part, parts_add_up }
import ./wake { Wake, needs }

part proofs/removal

// The time in a span that the phone could have slept through without these tasks.
fn freed_without(night: Night, span: Span, removed: Set<Text>) -> List<Span> {
  // Each such moment is in one part, and the parts have no other moments.
  claim are_in_order(result)
  claim every part in result { span.covers(part) }
  claim every time in span.from..span.to {
    is_spare_without(night, time, removed) == any part in result { part.has(time) }
  }

  claim every part in result { spares_other_tasks(night, removed, part) }

  var parts = List<Span>()
  wakes = night.wakes_in(span)
  for i, wake in wakes {
    invariant are_in_order(parts)
    invariant every part in parts {
      span.covers(part) and i > 0 and part.to <= wakes[i - 1].span.to
    }

    invariant every time in span.from..span.to {
      (any done in wakes[..i] { done.is_spare_without(time, removed) })
        == any part in parts { part.has(time) }
    }

    invariant every part in parts { spares_other_tasks(night, removed, part) }

    parts.append(span.parts_of(wake.freed_without_tasks(removed)))
  }

  parts
}

pub spec fn is_spare_without(night: Night, time: Int, removed: Set<Text>) -> Bool {
  any wake in night.wakes { wake.is_spare_without(time, removed) }
}

// No task that remains, and that belongs to the same wake-up, needs any of this part of it.
spec fn spares_other_tasks(night: Night, removed: Set<Text>, part: Span) -> Bool {
  any wake in night.wakes { spares_other_tasks_in(wake, night, removed, part) }
}

spec fn spares_other_tasks_in(wake: Wake, night: Night, removed: Set<Text>, part: Span) -> Bool {
  wake.span.from <= part.from and part.to <= wake.span.to and every run in night.activity.runs {
    if belongs(run, wake.span, night.wake_spans) and not removed.has(run.task) {
      not needs(run, part, wake.span, wake.tail)
    }
  }
}

// The charge above the sleeping level in the time that's freed.
pub fn charge(night: Night, span: Span, removed: Set<Text>) -> Int {
  claim result == spare_charge(night, span, removed)
  claim result >= 0

  parts = freed_without(night, span, removed)
  proof parts_add_up(night.excess, parts, span, time => is_spare_without(night, time, removed))
  parts.sum(part => night.excess.charge(part))
}

// What "saved" means in every claim. It goes a microsecond at a time, so none is credited twice.
pub spec fn spare_charge(night: Night, span: Span, removed: Set<Text>) -> Int {
  night.excess.drawn_when(span, time => is_spare_without(night, time, removed))
}

// Tasks that are removed one at a time are never credited with more, between them, than removing
// them together saves. So no charge is credited to two of them.
pub proof fn none_is_credited_to_both(
  night: Night,
  span: Span,
  one: Set<Text>,
  other: Set<Text>,
  both: Set<Text>,
) {
  require every task in one { both.has(task) and not other.has(task) }
  require every task in other { both.has(task) }
  claim spare_charge(night, span, one) + spare_charge(night, span, other)
    <= spare_charge(night, span, both)

  prove every time in span.from..span.to {
    Int(is_spare_without(night, time, one)) + Int(is_spare_without(night, time, other))
      <= Int(is_spare_without(night, time, both))
  } by {
    spare_for_one(night, time, one, other, both)
  }
}

pub fn outlook_without(
  night: Night,
  span: Span,
  removed: Set<Text>,
  capacity: Capacity,
) -> Outlook {
  claim result.saved == spare_charge(night, span, removed)

  // No removal saves any of the sleeping level, or leaves the phone drawing less than nothing.
  claim 0 <= result.saved <= night.excess.drawn(span) <= night.trace.drawn(span)

  spec drawn = night.trace.drawn(span)
  claim identical(result.before, standby_hours(capacity, drawn, span))
  claim identical(result.after, standby_hours(capacity, drawn - result.saved, span))

  // Saving nothing gains no hours.
  claim if result.saved == 0 { identical(result.after, result.before) }

  proof all_count(night.excess, span, _ => true)
  proof excess_is_part(night.excess, night.trace, night.levels.sleeping, span)
  Outlook(night.trace.charge(span), charge(night, span, removed), span, capacity)
}

// The other task that needs the most of the charge that this one pays for, if any needs some.
pub fn closest_companion(night: Night, span: Span, task: Str) -> Text? {
  var shared = Map<Text, Int>()
  for wake in night.wakes_in(span) {
    for slice in wake.slices {
      if not slice.span.overlaps(span) or not slice.payers.has(task) { continue }
      excess = night.excess.charge(slice.span.within(span))
      for other in slice.needed_by {
        if other != task and excess > 0 { shared.get_or_insert(other, 0) += excess }
      }
    }
  }

  shared.map((other, needed) => (other, needed)).max_by(((_, needed)) => needed)?.0
}
