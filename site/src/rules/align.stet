// Finds how far the task log's clock is from the meter's.
import ./activity { Run }
import ./span { Span, millisecond }
import ./tail { settling_time }
import ./timing { Timing }

// These keep the search quick on a long log.
const runs_tried = 8
const runs_scored = 200
const wake_ups_tried = 2000

// The shift that fits the whole log best, of the one in use, the one that a search finds, and 0.
pub fn best_shift(runs: [Run], wake_ups: [Span], in_use: Int = 0, timing: Timing = :plain) -> Int {
  // The log as a whole never fits worse for being lined up.
  spec score = total_fit(runs, result, wake_ups, timing)
  claim score >= total_fit(runs, 0, wake_ups, timing)
  claim result == in_use or score > total_fit(runs, in_use, wake_ups, timing)

  // A tie goes to the earliest in the list. Times of day are lined up as if they had been written
  // with the shift that's in use, so for them 0 is the last resort.
  candidates = if timing == :of_day {
    [in_use, search_from(in_use, runs, wake_ups, timing), 0]
  } else {
    [in_use, 0, search_from(0, runs, wake_ups, timing)]
  }

  candidates.max_by(shift => total_fit(runs, shift, wake_ups, timing)) else panic("there are three")
}

// Tries putting each of a few runs at the start of each wake-up, and keeps whichever shift suits a
// sample of the runs best. Tasks repeat, so several may suit equally, and then the nearest to
// `base` wins. The sample may all be from outside the trace, so this is only a proposal.
fn search_from(base: Int, runs: [Run], wake_ups: [Span], timing: Timing) -> Int {
  starts = runs.map(run => timing.wrap(run.span.from + base)).sorted()
  longest = wake_ups.sorted_by(span => -span.length())

  var shifts: List<Int> = [0]
  for start in spread(starts, runs_tried) {
    for span in longest[..min(longest.size, wake_ups_tried)] {
      shifts.push(timing.shortest((span.from - start).ceil_div(millisecond) * millisecond))
    }
  }

  scored = spread(starts, runs_scored)
  further = shifts.min_by(
    shift => (-scored.sum(start => fit(timing.wrap(start + shift), wake_ups)), shift.abs())
  ) else 0
  timing.shortest(base + further)
}

fn total_fit(runs: [Run], shift: Int, wake_ups: [Span], timing: Timing) -> Int {
  runs.sum(run => fit(timing.wrap(run.span.from + shift), wake_ups))
}

// A run fits best at the start of a wake-up, and less well later in one.
fn fit(start: Int, wake_ups: [Span]) -> Int {
  span = wake_ups.get(wake_ups.partition_point(it => it.to <= start)) else return 0
  if start < span.from { return 0 }
  if start < span.from + settling_time { 2 } else { 1 }
}

// No more than `most` of the times, evenly spaced through the list.
fn spread(times: [Int], most: Int) -> List<Int> {
  count = min(times.size, most)
  List.filled_by(count, i => times[i * times.size / count])
}
