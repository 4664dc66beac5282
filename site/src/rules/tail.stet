// How long the radio stays on after its work has ended.
import ./activity { Run }
import ./span { Span, minute, second }

// The most that a phone takes to wake up, or to go back to sleep.
pub const settling_time = 1 * second

// No radio's timer is longer than this, so past it something else is keeping the phone awake.
const longest_tail = 1 * minute

// A tail of up to this length is believed, however short the usual one is.
const longest_undoubted_tail = 20 * second

// LTE's usual timer, for a night in which no tail can be measured.
const assumed_tail = 10 * second

// The time from the end of a wake-up's last radio work to its own end. It's none if there was no
// radio work, or if other work ran to the end and so hid the moment when the radio went off.
pub fn measure(wake_up: Span, runs: [Run]) -> Size? {
  claim every length: Size {
    (result == some(length)) == is_measured(length, wake_up, runs)
  }

  radio_end = try runs.filter(run => run.uses_radio).map(run => run.span.to).max()
  work_end = try runs.map(run => run.span.to).max()
  if work_end > radio_end and wake_up.to - work_end <= settling_time { return none }
  length = wake_up.to - radio_end
  if 0 <= length <= longest_tail { length } else { none }
}

// Whether a wake-up shows a tail of this length. The last radio work ended that long before it did,
// and no later work came within a second of its end.
pub spec fn is_measured(length: Int, wake_up: Span, runs: [Run]) -> Bool {
  radio_end = wake_up.to - length
  0 <= length <= minute
    and (any run in runs { run.uses_radio and run.span.to == radio_end })
    and every run in runs {
      run.span.to <= radio_end or (not run.uses_radio and run.span.to < wake_up.to - second)
    }
}

// One that's far longer than usual is likelier to be other work than the radio.
pub fn is_plausible(length: Size, usual_tail: Size) -> Bool {
  length <= max(2 * usual_tail, longest_undoubted_tail)
}

// The median of the tails that could be measured.
pub fn usual(measured: [Size]) -> Size {
  measured.sorted().get(measured.size / 2) else assumed_tail
}
