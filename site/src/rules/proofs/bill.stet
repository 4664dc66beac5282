part of bill

// Nothing is lost by billing only the wake-ups that overlap a span.
proof fn only_overlapping_wakes_count(night: Night, span: Span) {
  spec inside = night.wakes.filter(wake => wake.span.overlaps(span))
  claim inside.sum(wake => excess_in(wake.span, night, span))
    == night.wakes.sum(wake => excess_in(wake.span, night, span))
  claim every task: Text {
    every cause: Cause {
      inside.sum(wake => due_in(wake.slices, night, span, task, cause))
        == due(night, span, task, cause)
    }
  } by {
    prove every wake in night.wakes {
      wake.span.overlaps(span) or due_in(wake.slices, night, span, task, cause) == 0
    } by {
      if not wake.span.overlaps(span) { nothing_is_due(wake.slices, night, span) }
    }
  }
}

// Slices that are outside a span add nothing to its bill.
proof fn nothing_is_due(slices: [Slice], night: Night, span: Span) {
  require every slice in slices { span.nearest(slice.span.from) == span.nearest(slice.span.to) }
  claim every task: Text {
    every cause: Cause { due_in(slices, night, span, task, cause) == 0 }
  }
}

// A slice's payers are those of its first moment.
proof fn payers_are_as_ruled(wake: Wake, slice: Slice, task: Text) {
  require wake.slices.has(slice)
  claim slice.payers.get(task) == pays_for(task, slice.span.from, wake.span, wake.runs, wake.tail)
}

// A pulse has no runs, so no task's share is lost by billing it whole.
proof fn nobody_pays_for_a_pulse(wake: Wake, night: Night, span: Span) {
  require wake.runs.is_empty()
  claim every task: Text {
    every cause: Cause { due_in(wake.slices, night, span, task, cause) == 0 }
  } by {
    prove every slice in wake.slices { not slice.payers.has(task) } by {
      payers_are_as_ruled(wake, slice, task)
    }
  }
}
