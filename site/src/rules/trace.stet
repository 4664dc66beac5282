// The measured current, and the charge that it adds up to.
//
// Current is in whole microamperes, so charge is in whole picocoulombs, and no sum is ever rounded.
import ./span { Span, are_in_order, day }

part proofs/trace

// Ten amperes for a week is as much charge as an Int can hold.
pub const highest_current = 10_000_000
pub const longest_trace = 7 * day

pub type Current = Int where 0 <= it <= highest_current

// A reading holds until the next one, so the readings needn't be evenly spaced.
pub data Reading { span: Span, current: Current } where span.from < span.to

spec fn Reading.drawn(self) -> Int { @current * (@span.to - @span.from) }

spec fn Reading.drawn_before(self, time: Int) -> Int {
  @current * (time.clamp(@span.from, @span.to) - @span.from)
}

// `totals` has the charge before each reading, and then the charge of them all.
pub type Trace { pub readonly readings: List<Reading>, pub readonly end: Int, totals: List<Int> }
  claim 0 <= @end
    and every reading in @readings { 0 <= reading.span.from and reading.span.to <= @end }
  claim every later in 0..@readings.size {
    every earlier in 0..later { @readings[earlier].span.to <= @readings[later].span.from }
  }
  claim every i in 0..@readings.size {
    @readings[i].span.from == (if i == 0 { 0 } else { @readings[i - 1].span.to })
  }
  claim @end == (@readings.last()?.span.to else 0)
  claim @totals.size == @readings.size + 1
  claim every i in 0..@totals.size { @totals[i] == @readings[..i].sum(reading => reading.drawn()) }

pub fn Trace.new() -> Trace { Trace { readings: [], end: 0, totals: [0] } }

// Adds a reading that lasts from the end of the trace until `until`.
pub fn Trace.extend(edit self, until: Int, current: Current) {
  require until > @end
  claim @end == until
  claim @readings == old @readings + [Reading { span: Span { from: old @end, to: until }, current }]

  reading = Reading { span: Span { from: @end, to: until }, current }
  @totals.push(@totals[@readings.size] + current * reading.span.length())
  @readings.push(reading)
  @end = until
}

pub fn Trace.span(self) -> Span { Span { from: 0, to: @end } }

// The position of the first reading that ends after `time`.
pub fn Trace.position_at(self, time: Int) -> Int {
  @readings.partition_point(reading => reading.span.to <= time)
}

// The readings in a span, with the first and last cut to fit it.
pub fn Trace.readings_in(self, span: Span) -> List<Reading> {
  var found = List<Reading>()
  for reading in @readings[@position_at(span.from)..] {
    if not reading.span.overlaps(span) { break }
    found.push(Reading { ..reading, span: reading.span.within(span) })
  }

  found
}

// What "the measured charge" means in every claim: each reading's current, times how long it had
// held by this time.
pub spec fn Trace.drawn_before(self, time: Int) -> Int {
  @readings.sum(reading => reading.drawn_before(time))
}

pub spec fn Trace.drawn(self, span: Span) -> Int {
  claim result >= 0

  @drawn_before(span.to) - @drawn_before(span.from)
}

// The charge in those microseconds of a span that count, with each of them taken once.
pub spec fn Trace.drawn_when(self, span: Span, counts: fn(Int) -> Bool) -> Int {
  range_list(span.from, span.to).sum(time => if counts(time) { @drawn_at(time) } else { 0 })
}

pub spec fn Trace.drawn_at(self, time: Int) -> Int {
  claim result >= 0

  @drawn_before(time + 1) - @drawn_before(time)
}

fn Trace.charge_before(self, time: Int) -> Int {
  claim result == @drawn_before(time)

  at = @position_at(time)
  prove every reading in @readings[..at] { reading.drawn_before(time) == reading.drawn() }
  prove every i in at + 1..@readings.size { @readings[i].drawn_before(time) == 0 }
  reading = @readings.get(at) else return @totals[at]
  @totals[at] + reading.current * (reading.span.nearest(time) - reading.span.from)
}

pub fn Trace.charge(self, span: Span) -> Int {
  claim result == @drawn(span)

  @charge_before(span.to) - @charge_before(span.from)
}

pub spec fn Trace.is_above(self, whole: Trace, level: Current) -> Bool {
  @readings == whole.readings.map(reading => reading.less(level))
}

pub proof fn excess_is_part(excess: Trace, whole: Trace, level: Current, span: Span) {
  require excess.is_above(whole, level)
  claim excess.drawn(span) <= whole.drawn(span)

  sum_le(
    whole.readings,
    it => it.less(level).drawn_before(span.to) - it.less(level).drawn_before(span.from),
    it => it.drawn_before(span.to) - it.drawn_before(span.from),
  )
}

// The same trace with `level` taken off each reading, down to zero.
pub fn Trace.above(self, level: Current) -> Trace {
  claim result.is_above(self, level)

  var excess = Trace()
  for reading in @readings { excess.extend(reading.span.to, reading.less(level).current) }

  excess
}

fn Reading.less(self, level: Current) -> Reading {
  claim result.span == @span
  claim result.current == if @current > level { @current - level } else { 0 }

  Reading { span: @span, current: max(@current - level, 0) }
}
