// The sleeping level of a night whose truth is known, or that's worked out a second at a time.
import ./activity { Run }
import ./bill
import ./detect
import ./examples { local, trace_of }
import ./night { Night, Settings }
import ./span { second }

type Asleep = Int where 1 <= it <= 9
type Awake = Int where 20 <= it <= 300
type Minutes = Int where 1 <= it <= 600
type Seconds = Int where 1 <= it <= 40
type Hold { minutes: Minutes, current: Awake, nap_after: Seconds }

// The task log's clock is `error` seconds ahead, and is shifted back.
test "a minute's sleep in all is enough to charge a task for all that it drew" (
  asleep: Asleep,
  first: Hold,
  rest: List<Hold>,
  error: i16,
) {
  holds = [first] + rest[..min(rest.size, 5)]
  first_nap = max(60 - holds.sum(hold => hold.nap_after), 1)
  var steps: List<(Int, Int)> = [(first_nap * 1000, asleep)], runs = List<Run>(), drawn = 0
  for hold in holds {
    (from, length) = (steps.sum(step => step.0) + Int(error) * 1000, hold.minutes * 60_000)
    runs.push(local("lock", from, from + length))
    steps.extend([(length, hold.current), (hold.nap_after * 1000, asleep)])
    drawn += (hold.current - asleep) * length * 1_000_000
  }

  night = Night(trace_of(steps), runs, settings: Settings { log_shift: -Int(error) * second })
  charged = bill.of(night, night.trace.span())
  expect night.levels.sleeping == asleep * 1000
  expect charged.shares.get("lock")?.total() == drawn and charged.unexplained == 0
}

type Stretch { seconds: Seconds, current: u8 }
type Moment = Int where -20 <= it <= 200
type Job { start: Moment, seconds: Seconds }

// The night ends in a long wakelock, so that the two levels often differ.
test "the levels are the whole log's, unless a minute free of tasks gives lower ones" (
  stretches: List<Stretch>,
  jobs: List<Job>,
  shift: Moment,
  lock: Stretch,
) {
  currents = stretches.flat_map(it => List.filled(it.seconds, Int(it.current)))
  steps = stretches.map(it => (it.seconds * 1000, Int(it.current)))
  trace = trace_of(steps + [(lock.seconds * 3_600_000, Int(lock.current))])
  runs = jobs.map(job => local("a", job.start * 1000, (job.start + job.seconds) * 1000))
    + [local("lock", (currents.size - shift) * 1000, 200_000_000)]

  var free = List<(Int, Int)>()
  for at, current in currents {
    if not jobs.any(job => 0 <= at - shift - job.start < job.seconds) { free.push((1000, current)) }
  }

  (of_whole, of_free) = (detect.levels(trace), detect.levels(trace_of(free)))
  is_lower = free.size >= 60 and of_free.sleeping < of_whole.sleeping
  found = Night(trace, runs, settings: Settings { log_shift: shift * second }).levels
  expect found == if is_lower { of_free } else { of_whole }
}

test "exactly a minute free of tasks is enough, and time outside the log doesn't count" {
  trace = trace_of([(30_000, 4), (7_200_000, 60), (30_000, 4)])
  expect Night(trace, [local("a", 30_000, 7_230_000)]).levels.sleeping == 4000
  expect Night(trace, [local("a", 30_000, 7_230_001)]).levels.sleeping == 60_000

  outside = [local("b", -9000, -8000), local("b", 8_000_000, 8_001_000)]
  expect Night(trace, outside + [local("a", 30_000, 7_230_001)]).levels.sleeping == 60_000
}
