part of wake

proof fn tiles_cover(slices: [Slice], span: Span, time: Int) {
  require tiles(slices, span) and span.has(time)
  claim any slice in slices { slice.span.has(time) }

  if slices.last() is some(last) and time < last.span.from {
    tiles_cover(slices[..slices.size - 1], Span { from: span.from, to: last.span.from }, time)
  }
}

// A slice is freed whole, or not at all.
proof fn slice_is_spare(wake: Wake, slice: Slice, removed: Set<Text>) {
  require wake.slices.has(slice)
  claim every time in slice.span.from..slice.span.to {
    wake.is_spare_without(time, removed) == slice.is_freed_by(removed)
  }
}

proof fn slice_is_paid_for(wake: Wake, slice: Slice) {
  require wake.slices.has(slice)
  claim every time in slice.span.from..slice.span.to {
    wake.is_paid_for(time) == not slice.payers.is_empty()
  }
}

pub proof fn needs_some_moment(run: Run, part: Span, wake_up: Span, tail: Size) {
  claim if needs(run, part, wake_up, tail) {
    any time in part.from..part.to { needs_moment(run, time, wake_up, tail) }
  }

  prove if needs(run, part, wake_up, tail) {
    needs_moment(run, part.from, wake_up, tail)
      or needs_moment(run, part.to - 1, wake_up, tail)
      or (part.has(run.span.from) and needs_moment(run, run.span.from, wake_up, tail))
  }
}
