// The part of a night that's in view, and how it moves.
import ../rules/span { Span, between, millisecond }

const closest = 5 * millisecond

// The view of about this start and length that stays inside the night.
fn fitted(from: Int, length: Int, whole: Span) -> Span {
  claim whole.from <= result.from and result.to <= whole.to
  claim result.to - result.from >= min(closest, whole.to - whole.from)

  allowed = min(max(length, closest), whole.length())
  start = from.clamp(whole.from, whole.to - allowed)
  Span { from: start, to: start + allowed }
}

fn rounded(time: F64) -> Int { time.round().to_int_clamped(-(1 << 52), 1 << 52) }

// `fraction` is how far across the view, from 0 to 1.
pub fn time_at(shown: Span, fraction: F64) -> Int {
  shown.from + rounded(fraction * F64(shown.length()))
}

pub fn fraction_at(shown: Span, time: Int) -> F64 { F64(time - shown.from) / F64(shown.length()) }

// Magnifies by `scale`, and moves the time that was at one fraction of the view to another.
pub fn moved(shown: Span, whole: Span, from: F64, to: F64, scale: F64) -> Span {
  length = fitted(0, rounded(F64(shown.length()) / scale), whole).length()
  fitted(time_at(shown, from) - rounded(to * F64(length)), length, whole)
}

pub fn centered(time: Int, length: Int, whole: Span) -> Span {
  allowed = fitted(0, length, whole).length()
  fitted(time - allowed / 2, allowed, whole)
}

// A view of a span with some room on each side.
pub fn framing(span: Span, whole: Span) -> Span {
  centered(span.middle(), span.length() + span.length() / 4, whole)
}

// The view partway through a flight, where `progress` runs from 0 to 1. If the two ends have
// nothing in common, it pulls back until both are in sight, so that nobody loses their place.
pub fn in_flight(start: Span, end: Span, progress: F64) -> Span {
  if start.overlaps(end) { return zooming(start, end, progress) }
  both = between(min(start.from, end.from), max(start.to, end.to))
  if progress < 0.5 { return zooming(start, both, 2.0 * progress) }
  zooming(both, end, 2.0 * progress - 1.0)
}

// The length changes by a steady ratio, since that's what looks like a steady zoom.
fn zooming(start: Span, end: Span, progress: F64) -> Span {
  ratio = F64(end.length()) / F64(start.length())
  part = if (ratio - 1.0).abs() < 0.01 {
    progress
  } else {
    (ratio.pow(progress) - 1.0) / (ratio - 1.0)
  }

  between(
    start.from + rounded(part * F64(end.from - start.from)),
    start.to + rounded(part * F64(end.to - start.to)),
  )
}

// The time that one of a view's columns stands for.
pub fn column(shown: Span, x: Int, columns: Int) -> Span {
  length = shown.length()
  between(
    shown.from + (length * x).ceil_div(columns),
    shown.from + (length * (x + 1)).ceil_div(columns),
  )
}

pub fn column_at(shown: Span, time: Int, columns: Int) -> Int {
  (time - shown.from) * columns / shown.length()
}
