// One wake-up, cut into slices in each of which the same tasks pay and the same tasks are waiting
// on the phone to be awake.
import ./activity { Activity, Run, tasks_of }
import ./span { Span, are_in_order, second }
import ./tail { settling_time }

part proofs/wake

// `waking` is the time just before the first work or after the last, which no one task causes.
pub type Cause = work | tail | waking

// A slice with no payers is unexplained.
pub data Slice { span: Span, payers: Map<Text, Cause>, needed_by: Set<Text> }

pub type Wake {
  pub readonly span: Span,
  pub readonly runs: List<Run>,
  pub readonly tail: Size,
  pub readonly slices: List<Slice>,
}
  claim @span.from < @span.to and tiles(@slices, @span)
  claim every slice in @slices { @span.from <= slice.span.from < slice.span.to <= @span.to }
  claim every later in 0..@slices.size {
    every earlier in 0..later { @slices[earlier].span.to <= @slices[later].span.from }
  }
  // At every moment, a slice names just the tasks that pay for it, and just those that need it.
  claim every slice in @slices { is_exact(slice, @span, @runs, @tail) }

// The slices follow each other from one end of the span to the other, with no gap or overlap.
pub spec fn tiles(slices: [Slice], span: Span) -> Bool {
  (every i in 0..slices.size {
    slices[i].span.from == (if i == 0 { span.from } else { slices[i - 1].span.to })
  }) and (slices.last()?.span.to else span.from) == span.to
}

// Whether a run needs any of a span. It needs the phone to wake up, to do its work, to wait out its
// radio's tail, and to go back to sleep.
pub spec fn needs(run: Run, span: Span, wake_up: Span, tail_length: Int) -> Bool {
  meets(span, wake_up.from, wake_up.from + second)
    or meets(span, run.span.from, run.span.to)
    or (run.uses_radio and meets(span, run.span.to, run.span.to + tail_length))
    or meets(span, wake_up.to - second, wake_up.to)
}

spec fn meets(span: Span, from: Int, to: Int) -> Bool { max(span.from, from) < min(span.to, to) }

spec fn is_exact(slice: Slice, wake_up: Span, runs: [Run], tail_length: Int) -> Bool {
  opaque

  every time in slice.span.from..slice.span.to {
    (every task: Text {
      slice.payers.get(task) == pays_for(task, time, wake_up, runs, tail_length)
    })
      and every task: Text {
        slice.needed_by.has(task) == any run in runs {
          run.task == task and needs_moment(run, time, wake_up, tail_length)
        }
      }
  }
}

// What a task pays for at one moment of a wake-up, if it pays at all.
pub spec fn pays_for(
  task: Text,
  time: Int,
  wake_up: Span,
  runs: [Run],
  tail_length: Int,
) -> Cause? {
  if any run in runs { run.task == task and run.span.has(time) } { return :work }
  if any run in runs { run.uses_radio and run.span.has(time) } { return none }
  if any run in runs { run.task == task and holds(run, time, tail_length) } { return :tail }
  if any run in runs { holds(run, time, tail_length) } { return none }
  if is_waking(time, wake_up, runs, tail_length) and any run in runs { run.task == task } {
    return :waking
  }

  none
}

pub spec fn needs_moment(run: Run, time: Int, wake_up: Span, tail_length: Int) -> Bool {
  holds(run, time, tail_length) or time < wake_up.from + second or wake_up.to - second <= time
}

// Whether a run is working at this time, or its tail is running.
spec fn holds(run: Run, time: Int, tail_length: Int) -> Bool {
  run.span.from <= time < tail_end(run, tail_length)
}

spec fn tail_end(run: Run, tail_length: Int) -> Int {
  run.span.to + (if run.uses_radio { tail_length } else { 0 })
}

// Whether a time is in the first or last second of a wake-up, and some work or tail is in it too.
spec fn is_waking(time: Int, wake_up: Span, runs: [Run], tail_length: Int) -> Bool {
  is_in_held(time, wake_up.from, wake_up.from + second, runs, tail_length)
    or is_in_held(time, wake_up.to - second, wake_up.to, runs, tail_length)
}

spec fn is_in_held(time: Int, from: Int, to: Int, runs: [Run], tail_length: Int) -> Bool {
  from <= time < to and any run in runs { run.span.from < to and from < tail_end(run, tail_length) }
}

// `runs` are those that belong to the wake-up, and may have ended just before it.
pub fn Wake.new(span: Span, runs: [Run], tail_length: Size) -> Wake {
  require span.from < span.to
  claim result.span == span and result.runs == runs and result.tail == tail_length

  scene = Scene(span, runs, tail_length)
  var slices = List<Slice>(), from = span.from
  cuts = scene.cuts()
  for i, cut in cuts {
    invariant span.from <= from < span.to and tiles(slices, Span { from: span.from, to: from })
    invariant every passed in cuts[..i] { passed <= from or span.to <= passed }

    if from < cut < span.to {
      slices.push(scene.slice(Span { from, to: cut }))
      from = cut
    }
  }

  slices.push(scene.slice(Span { from, to: span.to }))
  Wake { span, runs: runs.list(), tail: tail_length, slices }
}

// What's needed to work out any slice of one wake-up.
type Scene { span: Span, activity: Activity, tasks: Set<Text>, tail: Size }
  claim every task: Text {
    @tasks.has(task) == any run in @activity.runs { run.task == task }
  }

fn Scene.new(span: Span, runs: [Run], tail_length: Size) -> Scene {
  claim result.span == span and result.tail == tail_length
  claim result.activity.runs == runs

  Scene { span, activity: Activity(runs), tasks: tasks_of(runs), tail: tail_length }
}

fn opening(wake_up: Span) -> Span {
  Span { from: wake_up.from, to: wake_up.from + settling_time }
}

fn closing(wake_up: Span) -> Span { Span { from: wake_up.to - settling_time, to: wake_up.to } }

// A run's work, and then its tail if it has one.
fn reach(run: Run, tail_length: Size) -> Span {
  Span { from: run.span.from, to: run.span.to + (if run.uses_radio { tail_length } else { 0 }) }
}

// Every time at which the answer may change, in order.
fn Scene.cuts(self) -> List<Int> {
  claim every later in 0..result.size {
    every earlier in 0..later { result[earlier] <= result[later] }
  }

  claim every span: Span {
    if every cut in result { not splits(cut, span) } { @is_uniform(span) }
  }

  var cuts: List<Int> = [opening(@span).to, closing(@span).from]
  for run in @activity.runs {
    cuts.extend([run.span.from, run.span.to, reach(run, @tail).to])
  }

  cuts.sorted()
}

// Nothing begins or ends inside the span.
spec fn Scene.is_uniform(self, span: Span) -> Bool {
  not splits(@span.from + settling_time, span)
    and not splits(@span.to - settling_time, span)
    and every run in @activity.runs {
      not splits(run.span.from, span)
        and not splits(run.span.to, span)
        and not splits(tail_end(run, @tail), span)
    }
}

spec fn splits(time: Int, span: Span) -> Bool { span.from < time < span.to }

// The runs that are working, or whose tails are running, in some part of a span.
fn Scene.holding(self, span: Span) -> List<Run> {
  claim every run in result {
    @activity.runs.has(run) and meets(span, run.span.from, tail_end(run, @tail))
  }

  claim every run in @activity.runs {
    if meets(span, run.span.from, tail_end(run, @tail)) { result.has(run) }
  }

  nearby = @activity.during(Span { from: span.from - @tail, to: span.to })
  nearby.filter(run => reach(run, @tail).overlaps(span))
}

fn Scene.slice(self, span: Span) -> Slice {
  proved require @span.covers(span) and @is_uniform(span)
  claim result.span == span and is_exact(result, @span, @activity.runs, @tail)

  holding = @holding(span)
  is_at_edge = opening(@span).overlaps(span) or closing(@span).overlaps(span)
  needed_by = if is_at_edge { @tasks } else { tasks_of(holding) }
  is_waking_only =
    holding.is_empty() and (@is_held(opening(@span), span) or @is_held(closing(@span), span))
  payers = if is_waking_only { all_waking(@tasks) } else { payers_among(holding, span) }

  // What's true of a uniform span is true of each moment in it.
  prove every time in span.from..span.to {
    every task: Text {
      payers.get(task) == pays_for(task, time, @span, @activity.runs, @tail)
    }
  } by {
    prove every run in @activity.runs { run.span.has(time) == run.span.overlaps(span) }
    prove every run in @activity.runs { holds(run, time, @tail) == holding.has(run) }
    prove is_waking_only == (holding.is_empty() and is_waking(time, @span, @activity.runs, @tail))
  }

  Slice { span, payers, needed_by }
}

// If no task comes near an edge, then something that wasn't logged woke the phone or kept it up.
fn Scene.is_held(self, edge: Span, span: Span) -> Bool {
  proved require edge.from < edge.to
  claim result
    == (edge.overlaps(span) and any run in @activity.runs {
      run.span.from < edge.to and edge.from < tail_end(run, @tail)
    })

  edge.overlaps(span) and not @holding(edge).is_empty()
}

fn all_waking(tasks: Set<Text>) -> Map<Text, Cause> {
  claim every task: Text {
    result.get(task) == if tasks.has(task) { some(Cause.waking) } else { none }
  }

  var payers = Map<Text, Cause>()
  for task in tasks { payers[task] = :waking }
  payers
}

// Every task that's working pays. So does one whose tail is running, unless the radio is at work
// again, since then it isn't on for nothing.
fn payers_among(holding: [Run], span: Span) -> Map<Text, Cause> {
  claim every task: Text { result.get(task) == cause_among(holding, span, task) }

  is_radio_busy = holding.any(run => run.uses_radio and run.span.overlaps(span))
  var payers = Map<Text, Cause>()
  for i, run in holding {
    invariant every task: Text {
      (payers.get(task) == some(:work))
        == any done in holding[..i] { done.task == task and done.span.overlaps(span) }
    }

    invariant every _, cause in payers { cause == :work or (cause == :tail and not is_radio_busy) }

    invariant every task: Text {
      if not is_radio_busy {
        payers.has(task) == any done in holding[..i] { done.task == task }
      }
    }

    if run.span.overlaps(span) {
      payers[run.task] = :work
    } else if not is_radio_busy and not payers.has(run.task) {
      payers[run.task] = :tail
    }
  }

  payers
}

spec fn cause_among(holding: [Run], span: Span, task: Text) -> Cause? {
  if any run in holding { run.task == task and run.span.overlaps(span) } { return :work }
  if any run in holding { run.uses_radio and run.span.overlaps(span) } { return none }
  if any run in holding { run.task == task } { :tail } else { none }
}

// How long the radio was on with nothing to send.
pub fn Wake.time_in_tail(self) -> Int {
  trailing = @slices.filter(slice => slice.payers.any((_, cause) => cause == :tail))
  trailing.sum(slice => slice.span.length())
}

// Whether the phone could have slept through a moment without these tasks. Some task pays for it,
// so it isn't unexplained, and no task that remains needs it.
pub spec fn Wake.is_spare_without(self, time: Int, removed: Set<Text>) -> Bool {
  opaque

  @span.has(time)
    and (any task: Text { pays_for(task, time, @span, @runs, @tail) is not none })
    and every run in @runs {
      removed.has(run.task) or not needs_moment(run, time, @span, @tail)
    }
}

// The time that the phone could have slept through without these tasks.
pub fn Wake.freed_without_tasks(self, removed: Set<Text>) -> List<Span> {
  claim are_in_order(result)
  claim every time: Int {
    @is_spare_without(time, removed) == any span in result { span.has(time) }
  }

  claim every span in result { @span.from <= span.from and span.to <= @span.to }

  // No moment is freed that a remaining task needs.
  claim every span in result {
    every run in @runs { removed.has(run.task) or not needs(run, span, @span, @tail) }
  }

  var freed = List<Span>()
  for i, slice in @slices {
    spec done = if i == 0 { @span.from } else { @slices[i - 1].span.to }

    invariant every span in freed { span.to <= done }
    invariant every time: Int {
      (time < done and @is_spare_without(time, removed)) == any span in freed { span.has(time) }
    }

    proof slice_is_spare(self, slice, removed)
    if slice.is_freed_by(removed) { freed.push(slice.span) }
  }

  prove every span in freed {
    every run in @runs { removed.has(run.task) or not needs(run, span, @span, @tail) }
  } by {
    prove every time in span.from..span.to { @is_spare_without(time, removed) }
    needs_some_moment(run, span, @span, @tail)
  }

  freed
}

pub fn Slice.is_freed_by(self, removed: Set<Text>) -> Bool {
  not @payers.is_empty() and removed.has_all(@needed_by)
}

// Whether some task pays for a moment, so that it isn't unexplained.
pub spec fn Wake.is_paid_for(self, time: Int) -> Bool {
  opaque

  @span.from <= time < @span.to
    and any task: Text { pays_for(task, time, @span, @runs, @tail) is not none }
}

// The time that the phone could have slept through if only these runs had belonged to the wake-up,
// with tails of this length. Slices can't tell that, since they name tasks and not runs.
pub fn Wake.freed_keeping_runs(self, kept: [Run], tail_length: Size) -> List<Span> {
  claim are_in_order(result) and every part in result { @span.covers(part) }
  claim every time: Int {
    (any part in result { part.has(time) })
      == (@is_paid_for(time)
        and every run in kept { not needs_moment(run, time, @span, tail_length) })
  }

  @span.without(@unexplained() + @needed_by(kept, tail_length))
}

fn Wake.needed_by(self, kept: [Run], tail_length: Size) -> List<Span> {
  claim every time in @span.from..@span.to {
    (any part in result { part.has(time) })
      == any run in kept { needs_moment(run, time, @span, tail_length) }
  }

  if kept.is_empty() { return [] }
  kept.map(run => reach(run, tail_length)) + [opening(@span), closing(@span)]
}

fn Wake.unexplained(self) -> List<Span> {
  claim every part in result { @span.from <= part.from < part.to <= @span.to }
  claim every time in @span.from..@span.to {
    (any part in result { part.has(time) }) == not @is_paid_for(time)
  }

  prove every slice in @slices {
    every time in slice.span.from..slice.span.to {
      @is_paid_for(time) == not slice.payers.is_empty()
    }
  } by {
    slice_is_paid_for(self, slice)
  }

  prove every time in @span.from..@span.to {
    any slice in @slices { slice.span.has(time) }
  } by {
    tiles_cover(@slices, @span, time)
  }

  @slices.filter(slice => slice.payers.is_empty()).map(slice => slice.span)
}

// Whether none of it is unexplained.
pub fn Wake.is_all_paid_for(self) -> Bool {
  claim result == every time in @span.from..@span.to { @is_paid_for(time) }

  @unexplained().is_empty()
}
