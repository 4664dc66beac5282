// The task log: when each task ran, and whether it used the radio.
import ./span { Span, are_in_order, second }

pub data Run { task: Text, span: Span, uses_radio: Bool } where span.from < span.to

const longest_short_run = 30 * second

// A short run that overlaps a span began just before it at the earliest, so it can be found by
// bisection. The long ones are few, and are kept apart to be looked through one by one.
pub type Activity { pub readonly runs: List<Run>, short: List<Run>, long: List<Run> }
  claim every run in @runs { @short.has(run) or @long.has(run) }
  claim every run in @long { @runs.has(run) }
  claim every run in @short {
    @runs.has(run) and run.span.to - run.span.from <= longest_short_run
  }
  claim every later in 0..@short.size {
    every earlier in 0..later { @short[earlier].span.from <= @short[later].span.from }
  }

pub fn Activity.new(runs: [Run]) -> Activity {
  claim result.runs == runs

  short = runs.filter(run => run.is_short()).sorted_by(run => run.span.from)
  Activity { runs: runs.list(), short, long: runs.filter(run => not run.is_short()) }
}

fn Run.is_short(self) -> Bool { @span.length() <= longest_short_run }

// The runs that overlap a span.
pub fn Activity.during(self, span: Span) -> List<Run> {
  claim every run in @runs {
    if run.span.overlaps(span) { result.has(run) }
  }

  claim every run in result { @runs.has(run) and run.span.overlaps(span) }

  earliest = span.from - longest_short_run
  first = @short.partition_point(run => run.span.from < earliest)
  past_last = max(first, @short.partition_point(run => run.span.from < span.to))
  long = @long.filter(run => run.span.overlaps(span))
  long + @short[first..past_last].filter(run => run.span.overlaps(span))
}

// The parts of a span in which no task is working, in order.
pub fn Activity.gaps(self, span: Span) -> List<Span> {
  claim are_in_order(result) and every gap in result { span.covers(gap) }
  claim every time in span.from..span.to {
    (any gap in result { gap.has(time) }) == every run in @runs { not run.span.has(time) }
  }

  span.without(@during(span).map(run => run.span))
}

pub fn tasks_of(runs: [Run]) -> Set<Text> {
  claim every run in runs { result.has(run.task) }
  claim every task in result {
    any run in runs { run.task == task }
  }

  var tasks = Set<Text>()
  for run in runs { tasks.add(run.task) }
  tasks
}
