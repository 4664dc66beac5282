// Tells the modem's paging pulses from the real wake-ups.
import ./activity { Run }
import ./belonging { belongs }
import ./night { Night, PulseLength, Settings }
import ./span { Span }
import ./timing { Timing }
import ./trace { Trace }
import ./wake { Wake }

// A paging pulse is a wake-up that's no longer than the limit. But one that a run belongs to is
// that task's to pay for, however short it is.
pub spec fn is_paging(night: Night, wake_up: Span) -> Bool {
  limit = night.longest_pulse else return false
  wake_up.to - wake_up.from <= limit
    and every run in night.activity.runs { not belongs(run, wake_up, night.wake_spans) }
}

pub fn is_pulse(night: Night, wake: Wake) -> Bool {
  claim if night.wakes.has(wake) { result == is_paging(night, wake.span) }

  night.longest_pulse is some(limit) and wake.span.length() <= limit and wake.runs.is_empty()
}

// How many paging pulses overlap a span.
pub fn pulse_count(night: Night, span: Span) -> Int {
  claim result
    == night.wakes.count(wake => wake.span.overlaps(span) and is_paging(night, wake.span))

  night.wakes_in(span).count(wake => is_pulse(night, wake))
}

// The wake-ups that overlap a span, and aren't paging pulses.
pub fn real_wake_ups(night: Night, span: Span) -> List<Span> {
  spec touching = night.wakes.filter(wake => wake.span.overlaps(span))
  claim result == touching.filter(wake => not is_paging(night, wake.span)).map(wake => wake.span)

  night.wakes_in(span).filter_map(wake => if is_pulse(night, wake) { none } else { wake.span })
}

// Two nights are the same in all but what they take for paging.
pub spec fn are_alike(one: Night, other: Night) -> Bool {
  identical(one.trace, other.trace)
    and identical(one.excess, other.excess)
    and identical(one.activity, other.activity)
    and one.levels == other.levels
    and identical(one.wakes, other.wakes)
}

// The limit on a pulse has no say in finding the levels, the wake-ups or their tails.
pub proof fn paging_finds_the_same(
  trace: Trace,
  runs: [Run],
  settings: Settings,
  timing: Timing,
  limit: PulseLength?,
) {
  spec limited = Settings { ..settings, longest_pulse: limit }
  claim if Night(trace, runs, settings: settings, timing: timing) returns one {
    if Night(trace, runs, settings: limited, timing: timing) returns other { are_alike(one, other) }
  }
}
