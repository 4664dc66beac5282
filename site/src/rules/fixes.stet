// The changes that could be shipped, and what each would leave of the task log.
import ./activity { Run }
import ./span { Span, day, millisecond }

part proofs/fixes

pub type OneIn = Int where 1 <= it <= 1_000_000
pub type Timeout = Int where millisecond <= it <= 7 * day
pub type RadioTimer = Int where 0 <= it <= 7 * day

// A task that's removed keeps its other settings, for when it's put back.
pub data Fixes {
  removed: Set<Text> = Set(),
  keep_one_in: Map<Text, OneIn> = Map(),
  stop_after: Map<Text, Timeout> = Map(),
  release_after: RadioTimer? = none,
}

// Whether there's a fix other than a tick.
pub fn Fixes.has_settings(self) -> Bool { self != Fixes { removed: @removed } }

pub fn Fixes.has_setting_for(self, task: Str) -> Bool {
  @keep_one_in.has(task) or @stop_after.has(task)
}

// Whether the log's run at this position remains.
pub spec fn Fixes.keeps(self, runs: [Run], at: Int) -> Bool {
  not @removed.has(runs[at].task)
    and place_of(runs, at) % (@keep_one_in.get(runs[at].task) else 1) == 0
}

// How many runs of the same task come before this one.
spec fn place_of(runs: [Run], at: Int) -> Int {
  range_list(0, runs.size).count(i => runs[i].task == runs[at].task and comes_before(runs, i, at))
}

spec fn comes_before(runs: [Run], one: Int, other: Int) -> Bool {
  runs[one].span.from < runs[other].span.from
    or (runs[one].span.from == runs[other].span.from and one < other)
}

// Says of each of the log's runs whether it remains.
pub fn Fixes.which_remain(self, runs: [Run]) -> List<Bool> {
  claim result.size == runs.size and every at, remains in result { remains == @keeps(runs, at) }

  places = places_of(runs)
  List.filled_by(runs.size, at => {
    task = runs[at].task
    not @removed.has(task) and places[at] % (@keep_one_in.get(task) else 1) == 0
  })
}

fn places_of(runs: [Run]) -> List<Int> {
  claim result.size == runs.size and every at, place in result { place == place_of(runs, at) }

  var places = List.filled(runs.size, 0), counts = Map<Text, Int>()
  order = List.filled_by(runs.size, at => at).sorted_by(at => (runs[at].span.from, at))
  for step, at in order {
    invariant places.size == runs.size
    invariant every task: Text {
      (counts.get(task) else 0) == order[..step].count(i => runs[i].task == task)
    }

    invariant every done in order[..step] { places[done] == place_of(runs, done) }

    proof place_in_order(runs, order, step)
    places[at] = counts.get(runs[at].task) else 0
    counts[runs[at].task] = places[at] + 1
  }

  places
}

// The part of a run that's left by its task's timeout, which is all of it if there's none.
pub fn Fixes.until_stopped(self, run: Run) -> Run {
  claim result.task == run.task and result.uses_radio == run.uses_radio
  claim result.span.from == run.span.from
  claim result.span.to == match @stop_after.get(run.task) {
    some(limit) => min(run.span.to, run.span.from + limit)
    none => run.span.to
  }

  limit = @stop_after.get(run.task) else return run
  deadline = run.span.from.checked_add(limit) else return run
  Run { ..run, span: Span { from: run.span.from, to: min(run.span.to, deadline) } }
}

// The tail that a radio run needs, in a wake-up that had this one.
pub fn Fixes.shortened(self, tail: Size) -> Size {
  claim result == if @release_after is some(timer) and timer < tail { timer } else { tail }

  min(tail, @release_after else tail)
}

// How often a task runs. There's no time between starts unless there are two.
pub data Pace { count: Int, mean_gap: Int? }

pub fn pace_of(task: Str, runs: [Run]) -> Pace {
  starts = runs.filter(run => run.task == task).map(run => run.span.from).sorted()
  [first, .., last] = starts else return Pace { count: starts.size, mean_gap: none }
  Pace { count: starts.size, mean_gap: (last - first) / (starts.size - 1) }
}
