part of trace

// A span's charge is that of its microseconds.
pub proof fn all_count(trace: Trace, span: Span, counts: fn(Int) -> Bool) {
  require every time in span.from..span.to { counts(time) }
  claim trace.drawn_when(span, counts) == trace.drawn(span)
  decreases span.to - span.from

  if span.from < span.to {
    all_count(trace, Span { from: span.from, to: span.to - 1 }, counts)
  }
}

// Parts that don't overlap have the charge of their microseconds.
pub proof fn parts_add_up(trace: Trace, parts: [Span], span: Span, counts: fn(Int) -> Bool) {
  require are_in_order(parts) and every part in parts { span.covers(part) }
  require every time in span.from..span.to {
    counts(time) == any part in parts { part.has(time) }
  }

  claim parts.sum(part => trace.drawn(part)) == trace.drawn_when(span, counts)

  if parts.last() is some(last) {
    parts_add_up(trace, parts[..parts.size - 1], Span { from: span.from, to: last.from }, counts)
    all_count(trace, last, counts)
    range_list_join(span.from, last.from, last.to)
    prove trace.drawn_when(Span { from: last.to, to: span.to }, counts) == 0
  }
}
