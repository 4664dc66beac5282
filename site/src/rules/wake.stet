// One wake-up, cut into slices in each of which the same tasks pay and the same tasks are waiting
// on the phone to be awake.
import ./activity { Activity, Run, tasks_of }
import ./span { Span }
import ./tail { settling_time }

// `waking` is the time just before the first work or after the last, which no one task causes.
pub type Cause = work | tail | waking

// A slice with no payers is unexplained.
pub data Slice { span: Span, payers: Map<Text, Cause>, needed_by: Set<Text> }

pub type Wake {
  pub readonly span: Span,
  pub readonly runs: List<Run>,
  pub readonly tail: Size,
  pub readonly slices: List<Slice>,
}
  claim @span.from < @span.to and tiles(@slices, @span)
  claim every slice in @slices { @span.from <= slice.span.from < slice.span.to <= @span.to }
  claim every slice in @slices { is_fair(slice, @span, @runs, @tail) }

// The slices follow each other from one end of the span to the other, with no gap or overlap.
pub spec fn tiles(slices: [Slice], span: Span) -> Bool {
  (every i in 0..slices.size {
    slices[i].span.from == (if i == 0 { span.from } else { slices[i - 1].span.to })
  }) and (slices.last()?.span.to else span.from) == span.to
}

// Whether a run needs any of a span. It needs the phone to wake up, to do its work, to wait out its
// radio's tail, and to go back to sleep.
pub spec fn needs(run: Run, span: Span, wake_up: Span, tail_length: Int) -> Bool {
  meets(span, wake_up.from, wake_up.from + settling_time)
    or meets(span, run.span.from, run.span.to)
    or (run.uses_radio and meets(span, run.span.to, run.span.to + tail_length))
    or meets(span, wake_up.to - settling_time, wake_up.to)
}

spec fn meets(span: Span, from: Int, to: Int) -> Bool { max(span.from, from) < min(span.to, to) }

spec fn is_fair(slice: Slice, wake_up: Span, runs: [Run], tail_length: Int) -> Bool {
  (every run in runs {
    if needs(run, slice.span, wake_up, tail_length) { slice.needed_by.has(run.task) }
  })
    and (every run in runs {
      if run.span.overlaps(slice.span) { slice.payers.has(run.task) }
    })
    and every task, _ in slice.payers { slice.needed_by.has(task) }
}

// `runs` are those that belong to the wake-up, and may have ended just before it.
pub fn Wake.new(span: Span, runs: [Run], tail_length: Size) -> Wake {
  require span.from < span.to
  claim result.span == span and result.runs == runs and result.tail == tail_length

  scene = Scene(span, runs, tail_length)
  var slices = List<Slice>(), from = span.from
  for cut in scene.cuts() {
    invariant span.from <= from < span.to and tiles(slices, Span { from: span.from, to: from })

    if from < cut < span.to {
      slices.push(scene.slice(Span { from, to: cut }))
      from = cut
    }
  }

  slices.push(scene.slice(Span { from, to: span.to }))
  Wake { span, runs: runs.list(), tail: tail_length, slices }
}

// What's needed to work out any slice of one wake-up.
type Scene { span: Span, activity: Activity, tasks: Set<Text>, tail: Size }
  claim every run in @activity.runs { @tasks.has(run.task) }

fn Scene.new(span: Span, runs: [Run], tail_length: Size) -> Scene {
  claim result.span == span and result.tail == tail_length
  claim every run in runs { result.activity.runs.has(run) }

  Scene { span, activity: Activity(runs), tasks: tasks_of(runs), tail: tail_length }
}

fn Scene.opening(self) -> Span { Span { from: @span.from, to: @span.from + settling_time } }

fn Scene.closing(self) -> Span { Span { from: @span.to - settling_time, to: @span.to } }

// A run's work, and then its tail if it has one.
fn Scene.reach(self, run: Run) -> Span {
  Span { from: run.span.from, to: run.span.to + (if run.uses_radio { @tail } else { 0 }) }
}

// Every time at which the answer may change, in order.
fn Scene.cuts(self) -> List<Int> {
  var cuts: List<Int> = [@opening().to, @closing().from]
  for run in @activity.runs { cuts.extend([run.span.from, run.span.to, @reach(run).to]) }
  cuts.sorted()
}

// The runs that are working, or whose tails are running, in some part of a span.
fn Scene.holding(self, span: Span) -> List<Run> {
  claim every run in result { @activity.runs.has(run) }
  claim every run in @activity.runs {
    if meets(span, run.span.from, run.span.to + (if run.uses_radio { @tail } else { 0 })) {
      result.has(run)
    }
  }

  nearby = @activity.during(Span { from: span.from - @tail, to: span.to })
  nearby.filter(run => @reach(run).overlaps(span))
}

fn Scene.slice(self, span: Span) -> Slice {
  claim result.span == span and is_fair(result, @span, @activity.runs, @tail)

  holding = @holding(span)
  edges = [@opening(), @closing()].filter(edge => edge.overlaps(span))
  needed_by = if edges.is_empty() { tasks_of(holding) } else { @tasks }

  // If no task comes near an edge, then something that wasn't logged woke the phone or kept it up.
  var payers = payers_among(holding, span)
  if payers.is_empty() and edges.any(edge => not @holding(edge).is_empty()) {
    for task in @tasks { payers[task] = :waking }
  }

  Slice { span, payers, needed_by }
}

// Every task that's working pays. So does one whose tail is running, unless the radio is at work
// again, since then it isn't on for nothing.
fn payers_among(holding: [Run], span: Span) -> Map<Text, Cause> {
  claim every run in holding {
    if run.span.overlaps(span) { result.has(run.task) }
  }

  claim every task, _ in result {
    any run in holding { run.task == task }
  }

  is_radio_busy = holding.any(run => run.uses_radio and run.span.overlaps(span))
  var payers = Map<Text, Cause>()
  for run in holding {
    if run.span.overlaps(span) {
      payers[run.task] = :work
    } else if not is_radio_busy and not payers.has(run.task) {
      payers[run.task] = :tail
    }
  }

  payers
}

// How long the radio was on with nothing to send.
pub fn Wake.time_in_tail(self) -> Int {
  trailing = @slices.filter(slice => slice.payers.any((_, cause) => cause == :tail))
  trailing.sum(slice => slice.span.length())
}

// The time that the phone could have slept through without these tasks.
pub fn Wake.freed_by(self, removed: Set<Text>) -> List<Span> {
  claim every span in result { @span.from <= span.from and span.to <= @span.to }

  // No moment is freed that a remaining task needs.
  claim every span in result {
    every run in @runs { removed.has(run.task) or not needs(run, span, @span, @tail) }
  }

  var freed = List<Span>()
  for slice in @slices {
    if slice.is_freed_by(removed) { freed.push(slice.span) }
  }

  freed
}

pub fn Slice.is_freed_by(self, removed: Set<Text>) -> Bool {
  not @payers.is_empty() and removed.has_all(@needed_by)
}

// Whether the phone wouldn't have woken at all without these tasks.
pub fn Wake.is_avoided_by(self, removed: Set<Text>) -> Bool {
  claim if result {
    every run in @runs { removed.has(run.task) }
  }

  @slices.all(slice => slice.is_freed_by(removed))
}
