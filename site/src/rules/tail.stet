// How long the radio stays on after its work has ended.
import ./activity { Run }
import ./night { Night }
import ./span { Span, minute, second }
import ./wake { Wake, pays_for }

// The most that a phone takes to wake up, or to go back to sleep.
pub const settling_time = 1 * second

// No radio's timer is longer than this, so past it something else is keeping the phone awake.
const longest_tail = 1 * minute

// A tail of up to this length is believed, however short the usual one is.
const longest_undoubted_tail = 20 * second

// LTE's usual timer, for a night in which no tail can be measured.
const assumed_tail = 10 * second

// The time from the end of a wake-up's last radio work to its own end. It's none if there was no
// radio work, or if other work ran to the end and so hid the moment when the radio went off.
pub fn measure(wake_up: Span, runs: [Run]) -> Size? {
  claim every length: Size {
    (result == some(length)) == is_measured(length, wake_up, runs)
  }

  radio_end = try runs.filter(run => run.uses_radio).map(run => run.span.to).max()
  work_end = try runs.map(run => run.span.to).max()
  if work_end > radio_end and wake_up.to - work_end <= settling_time { return none }
  length = wake_up.to - radio_end
  if 0 <= length <= longest_tail { length } else { none }
}

// Whether a wake-up shows a tail of this length. The last radio work ended that long before it did,
// and no later work came within a second of its end.
pub spec fn is_measured(length: Int, wake_up: Span, runs: [Run]) -> Bool {
  radio_end = wake_up.to - length
  0 <= length <= minute
    and (any run in runs { run.uses_radio and run.span.to == radio_end })
    and every run in runs {
      run.span.to <= radio_end or (not run.uses_radio and run.span.to < wake_up.to - second)
    }
}

// The median of the tails that could be measured.
pub fn usual(measured: [Size]) -> Size {
  measured.sorted().get(measured.size / 2) else assumed_tail
}

// A wake-up's tail is at least the usual one, since its own end cuts short one that's too long. One
// that shows as far longer than usual is likelier to be other work than the radio.
pub fn choose(wake_up: Span, runs: [Run], usual_tail: Size) -> Size {
  claim is_chosen(result, wake_up, runs, usual_tail)

  shown = measure(wake_up, runs) else return usual_tail
  is_used = usual_tail < shown <= max(2 * usual_tail, longest_undoubted_tail)
  if is_used { shown } else { usual_tail }
}

// A wake-up's tail is the one that it shows, if that's longer than the usual one and is allowed.
pub spec fn is_chosen(chosen: Size, wake_up: Span, runs: [Run], usual_tail: Size) -> Bool {
  opaque

  (chosen == usual_tail or is_measured(chosen, wake_up, runs))
    and chosen >= usual_tail
    and is_allowed(chosen, usual_tail)
    and every length: Size {
      if is_measured(length, wake_up, runs) and is_allowed(length, usual_tail) { chosen >= length }
    }
}

spec fn is_allowed(length: Int, usual_tail: Size) -> Bool {
  length <= 2 * usual_tail or length <= 20 * second
}

// Between a wake-up's first and last second, nobody is charged or credited for a moment that's
// more than both 20 s and twice the usual tail after their work.
pub proof fn no_tail_runs_on(night: Night, wake: Wake, time: Int) {
  require night.wakes.has(wake) and wake.span.from + second <= time < wake.span.to - second

  spec longest = max(20 * second, 2 * night.usual_tail)
  claim every task: Text {
    if pays_for(task, time, wake.span, wake.runs, wake.tail) is not none {
      any run in wake.runs {
        run.task == task and run.span.from <= time < run.span.to + longest
      }
    }
  }

  claim every removed: Set<Text> {
    if wake.is_spare_without(time, removed) {
      any run in wake.runs {
        removed.has(run.task) and run.span.from <= time < run.span.to + longest
      }
    }
  }
}
