// Time is counted in whole microseconds from the first reading.

pub const millisecond = 1000
pub const second = 1000 * millisecond
pub const minute = 60 * second
pub const hour = 60 * minute
pub const day = 24 * hour

// A span includes its start and leaves out its end.
pub data Span { from: Int, to: Int } where from <= to

// The span from the earlier of two times to the later.
pub fn between(one: Int, other: Int) -> Span { Span { from: min(one, other), to: max(one, other) } }

pub fn Span.length(self) -> Int { @to - @from }

pub fn Span.middle(self) -> Int { @from + @length() / 2 }

pub fn Span.has(self, time: Int) -> Bool { @from <= time < @to }

pub fn Span.overlaps(self, other: Span) -> Bool {
  claim result == any time: Int { @has(time) and other.has(time) }

  max(@from, other.from) < min(@to, other.to)
}

pub spec fn Span.covers(self, inner: Span) -> Bool { @from <= inner.from and inner.to <= @to }

// The nearest time that isn't before the start or after the end.
pub fn Span.nearest(self, time: Int) -> Int {
  claim result == if time < @from { @from } else if time > @to { @to } else { time }

  time.clamp(@from, @to)
}

// The part of this span that's inside `bounds`, which is empty if there's none.
pub fn Span.within(self, bounds: Span) -> Span {
  claim every time: Int { result.has(time) == (@has(time) and bounds.has(time)) }

  Span { from: bounds.nearest(@from), to: bounds.nearest(@to) }
}

pub fn Span.shifted(self, offset: Int) -> Span { Span { from: @from + offset, to: @to + offset } }

// The parts of some spans that are inside this one.
pub fn Span.parts_of(self, spans: [Span]) -> List<Span> {
  proved require are_in_order(spans)
  claim are_in_order(result)
  claim every part in result {
    @covers(part) and any whole in spans { whole.covers(part) }
  }

  claim every time in @from..@to {
    (any part in result { part.has(time) }) == any whole in spans { whole.has(time) }
  }

  var parts = List<Span>()
  for whole in spans {
    if whole.overlaps(self) { parts.push(whole.within(self)) }
  }

  parts
}

// The parts of this span that are in none of the others, which may overlap and be in any order.
pub fn Span.without(self, others: [Span]) -> List<Span> {
  claim are_in_order(result) and every gap in result { @covers(gap) }
  claim every time in @from..@to {
    (any gap in result { gap.has(time) }) == every other in others { not other.has(time) }
  }

  var gaps = List<Span>(), from = @from
  taken = others.filter(other => other.overlaps(self)).sorted_by(other => other.from)
  for i, busy in taken {
    invariant @from <= from and are_in_order(gaps)
    invariant every gap in gaps {
      @covers(gap) and gap.to <= from and i > 0 and gap.to <= taken[i - 1].from
    }

    invariant every done in taken[..i] { done.to <= from }
    invariant every time in @from..from {
      (any gap in gaps { gap.has(time) }) == every other in taken { not other.has(time) }
    }

    if from < busy.from { gaps.push(Span { from, to: busy.from }) }
    from = max(from, busy.to)
  }

  if from < @to { gaps.push(Span { from, to: @to }) }
  gaps
}

// None is empty, and each ends before the next begins, so no moment is in two of them.
pub spec fn are_in_order(spans: [Span]) -> Bool {
  every later in 0..spans.size {
    spans[later].from < spans[later].to
      and every earlier in 0..later { spans[earlier].to <= spans[later].from }
  }
}

expect between(9, 2) == Span { from: 2, to: 9 }
expect not between(0, 5).overlaps(between(5, 9))
expect between(0, 6).within(between(5, 9)) == between(5, 6)
expect between(0, 9).without([between(6, 12), between(2, 2), between(3, 7)]) == [between(0, 3)]
