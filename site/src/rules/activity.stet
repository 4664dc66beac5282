// The task log: when each task ran, and whether it used the radio.
import ./span { Span }

pub data Run { task: Text, span: Span, uses_radio: Bool } where span.from < span.to

// The runs are in the order that they began. `latest_ends` has the latest end of each run and those
// before it, which lets a search skip all that had finished.
pub type Activity { pub readonly runs: List<Run>, latest_ends: List<Int> }
  claim @latest_ends.size == @runs.size
  claim every later in 0..@runs.size {
    every earlier in 0..=later {
      @runs[earlier].span.from <= @runs[later].span.from
        and @runs[earlier].span.to <= @latest_ends[later]
    }
  }

pub fn Activity.new(runs: [Run]) -> Activity {
  claim is_permutation(result.runs, runs)

  sorted = runs.sorted_by(run => run.span.from)
  var latest_ends = List<Int>()
  for run in sorted {
    latest_ends.push(max(latest_ends.last() else run.span.to, run.span.to))
  }

  Activity { runs: sorted, latest_ends }
}

// The runs that overlap a span.
pub fn Activity.during(self, span: Span) -> List<Run> {
  claim every run in @runs {
    if run.span.overlaps(span) { result.has(run) }
  }

  claim every run in result { @runs.has(run) and run.span.overlaps(span) }

  first = @latest_ends.partition_point(end => end <= span.from)
  past_last = max(first, @runs.partition_point(run => run.span.from < span.to))
  @runs[first..past_last].filter(run => run.span.overlaps(span))
}

pub fn tasks_of(runs: [Run]) -> Set<Text> {
  claim every run in runs { result.has(run.task) }
  claim every task in result {
    any run in runs { run.task == task }
  }

  var tasks = Set<Text>()
  for run in runs { tasks.add(run.task) }
  tasks
}
