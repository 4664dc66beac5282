// The sleeping level of a night whose truth is known, or that's worked out a second at a time.
import random
import ./activity { Run }
import ./bill
import ./examples { local, trace_of }
import ./night { Night, Settings }
import ./sleep_level { Levels }
import ./span { second }
import ./trace { Trace }

type Asleep = Int where 1 <= it <= 9
type Awake = Int where 20 <= it <= 300
type Minutes = Int where 1 <= it <= 600
type Seconds = Int where 1 <= it <= 40
type Hold { minutes: Minutes, current: Awake, nap_after: Seconds }

// The task log's clock is `error` seconds ahead, and is shifted back.
test "a minute's sleep in all is enough to charge a task for all that it drew" (
  asleep: Asleep,
  first: Hold,
  rest: List<Hold>,
  error: i16,
) {
  holds = [first] + rest[..min(rest.size, 5)]
  first_nap = max(60 - holds.sum(hold => hold.nap_after), 1)
  var steps: List<(Int, Int)> = [(first_nap * 1000, asleep)], runs = List<Run>(), drawn = 0
  for hold in holds {
    (from, length) = (steps.sum(step => step.0) + Int(error) * 1000, hold.minutes * 60_000)
    runs.push(local("lock", from, from + length))
    steps.extend([(length, hold.current), (hold.nap_after * 1000, asleep)])
    drawn += (hold.current - asleep) * length * 1_000_000
  }

  night = Night(trace_of(steps), runs, settings: Settings { log_shift: -Int(error) * second })
  charged = bill.of(night, night.trace.span())
  expect night.levels.sleeping == asleep * 1000
  expect charged.shares.get("lock")?.total() == drawn and charged.unexplained == 0
}

// The middle of the lowest cluster and its threshold, from a current for each second.
fn cluster_levels(currents: [Int]) -> Levels {
  has_dropouts = 2 * currents.count(current => current == 0) < currents.size
  sorted = currents.filter(current => current > 0 or not has_dropouts).sorted()
  var middle = at_percent(sorted, 2)
  for _ in 0..4 {
    middle = at_percent(sorted.filter(it => it <= 2 * middle + 500), 50)
  }

  noise = middle - at_percent(sorted.filter(it => it <= 2 * middle + 500), 10)
  Levels { sleeping: middle, threshold: middle + max(max(middle, 500), 6 * noise) }
}

fn at_percent(sorted: [Int], percent: Int) -> Int {
  sorted.get((sorted.size * percent).ceil_div(100) - 1) else 0
}

type Stretch { seconds: Seconds, current: u8 }
type Moment = Int where -20 <= it <= 200
type Job { start: Moment, seconds: Seconds }

// The night ends in a long wakelock, so that the two levels often differ.
test "the levels are the whole log's, unless a minute free of tasks gives lower ones" (
  stretches: List<Stretch>,
  jobs: List<Job>,
  shift: Moment,
  lock: Stretch,
) {
  currents = stretches.flat_map(it => List.filled(it.seconds, Int(it.current)))
  steps = stretches.map(it => (it.seconds * 1000, Int(it.current)))
  trace = trace_of(steps + [(lock.seconds * 3_600_000, Int(lock.current))])
  runs = jobs.map(job => local("a", job.start * 1000, (job.start + job.seconds) * 1000))
    + [local("lock", (currents.size - shift) * 1000, 200_000_000)]

  var free = List<Int>()
  for at, current in currents {
    if not jobs.any(job => 0 <= at - shift - job.start < job.seconds) { free.push(current * 1000) }
  }

  (of_whole, of_free) = (sleep_level.levels(trace), cluster_levels(free))
  is_lower = free.size >= 60 and of_free.sleeping < of_whole.sleeping
  found = Night(trace, runs, settings: Settings { log_shift: shift * second }).levels
  expect found == if is_lower { of_free } else { of_whole }
}

test "exactly a minute free of tasks is enough, and time outside the log doesn't count" {
  trace = trace_of([(30_000, 4), (7_200_000, 60), (30_000, 4)])
  expect Night(trace, [local("a", 30_000, 7_230_000)]).levels.sleeping == 4000
  expect Night(trace, [local("a", 30_000, 7_230_001)]).levels.sleeping == 60_000

  outside = [local("b", -9000, -8000), local("b", 8_000_000, 8_001_000)]
  expect Night(trace, outside + [local("a", 30_000, 7_230_001)]).levels.sleeping == 60_000
}

fn levels_with(trace: Trace, runs: [Run], settings: Settings) -> Levels {
  Night(trace, runs, settings: settings).levels
}

test "with no noise, a typed level gets the threshold of a phone that sleeps at it" (
  asleep: Asleep,
  hold: Hold,
  typed: u16,
) {
  var quiet = Trace()
  quiet.extend(second, typed)
  held = (hold.minutes * 60_000, hold.current)
  for trace in [trace_of([held]), trace_of([(hold.minutes * 20_000, asleep), held])] {
    expect levels_with(trace, [], Settings { sleeping: typed }) == sleep_level.levels(quiet)
    expect levels_with(trace, [], Settings { sleeping: typed, threshold: 70 }).threshold == 70
  }
}

test "typing the level that was found changes nothing" (stretches: List<Stretch>, jobs: List<Job>) {
  trace = trace_of(stretches.map(it => (it.seconds * 1000, Int(it.current))))
  runs = jobs.map(job => local("a", job.start * 1000, (job.start + job.seconds) * 1000))
  found = levels_with(trace, runs, Settings {})
  expect levels_with(trace, runs, Settings { sleeping: found.sleeping }) == found
}

test "however a wakelock's current varies, typing the true level uncovers it" (
  asleep: Asleep,
  first: Hold,
  rest: List<Hold>,
) {
  trace = trace_of(([first] + rest).map(hold => (hold.nap_after * 1000, hold.current)))
  night = Night(trace, [], settings: Settings { sleeping: asleep * 1000 })
  expect night.wakes.map(wake => wake.span) == [trace.span()]
}

// The readings in sleep are 1 mA either side of 4 mA, so the threshold is 6 mA above the level.
test "a typed level allows for the noise of sleep, even if too little was logged to find it" {
  noisy: List<(Int, Int)> = [(5000, 3), (5000, 4), (5000, 5)]
  expect levels_with(trace_of(noisy), [], Settings { sleeping: 5000 }).threshold == 11_000

  held = trace_of(noisy + [(3_600_000, 60)])
  expect levels_with(held, [], Settings {}).sleeping == 60_000
  expect levels_with(held, [], Settings { sleeping: 4000 }).threshold == 10_000
}

// The meter reads zero for `lost` seconds, and then `current` mA more than 1 mA.
type Patch { lost: Seconds?, seconds: Seconds, current: u8 }

test "zeros change neither level nor threshold, until they fill half of the log" (
  patches: List<Patch>,
  typed: u16?,
) {
  var steps = List<(Int, Int)>()
  for patch in patches {
    if patch.lost is some(lost) { steps.push((lost * 1000, 0)) }
    steps.push((patch.seconds * 1000, 1 + Int(patch.current)))
  }

  is_half = patches.sum(patch => patch.lost else 0) >= patches.sum(patch => patch.seconds)
  same_as = if is_half { trace_of([(1000, 0)]) } else { trace_of(steps.filter(it => it.1 > 0)) }
  settings = Settings { sleeping: typed.map(level => Int(level)) }
  expect levels_with(trace_of(steps), [], settings) == levels_with(same_as, [], settings)
}

// The level of a night that has these milliseconds of zeros and then of sleep, and then a wakelock.
fn level_before_lock(zeros: Int, asleep: Int) -> Int {
  trace = trace_of([(zeros, 0), (asleep, 4), (7_200_000, 60)])
  levels_with(trace, [local("lock", zeros + asleep, 9_000_000)], Settings {}).sleeping
}

test level_before_lock {
  29_999, 30_001 => 4000
  30_000, 30_000 => 0
  29_998, 30_001 => 60_000
}

test "zeros that fill half of the whole log count, though none is in its free time" {
  trace = trace_of([(60_000, 4), (60_000, 0)])
  expect levels_with(trace, [local("a", 60_000, 120_000)], Settings {}).sleeping == 0
}

// The zeros outlast the sleep, but they're a small part of the log that the noise is taken from.
test "a dropout doesn't hide the noise of sleep from a typed level" {
  held = trace_of([(20_000, 0), (5000, 3), (5000, 4), (5000, 5), (3_600_000, 60)])
  expect levels_with(held, [], Settings { sleeping: 4000 }).threshold == 10_000
}

// A current in microamperes for each second.
fn trace_by_second(currents: [Int]) -> Trace {
  var trace = Trace()
  for current in currents { trace.extend(trace.end + second, current) }
  trace
}

type Microamperes = Int where 1 <= it <= 20_000
type Percent = Int where 150 <= it <= 450
type Plateau { seconds: Seconds, percent: Percent }

fn currents_above(asleep: Int, plateaus: [Plateau]) -> List<Int> {
  plateaus.flat_map(it => List.filled(it.seconds, (asleep * it.percent).ceil_div(100)))
}

// The phone sleeps for just a twentieth of the log, or for `longer` seconds more.
test "a twentieth of the log at one current is the level, if the rest is half as much again" (
  asleep: Microamperes,
  before: List<Plateau>,
  after: List<Plateau>,
  longer: u8,
  jobs: List<Job>,
  typed: u16,
) {
  (earlier, later) = (currents_above(asleep, before), currents_above(asleep, after))
  sleep = List.filled(max((earlier.size + later.size).ceil_div(19), 1) + longer, Int(asleep))
  trace = trace_by_second(earlier + sleep + later)
  runs = jobs.map(job => local("a", job.start * 1000, (job.start + job.seconds) * 1000))
  expect levels_with(trace, runs, Settings {}) == cluster_levels([asleep])
  expect levels_with(trace, runs, Settings { sleeping: typed }) == cluster_levels([Int(typed)])
}

// The level and threshold of a night that steps up from 4 mA, in a log of 1,000 s.
fn levels_of_step(seconds_before: Int, after: Int) -> (Int, Int) {
  currents = List.filled(seconds_before, 4000) + List.filled(1000 - seconds_before, after)
  found = sleep_level.levels(trace_by_second(currents))
  (found.sleeping, found.threshold)
}

test levels_of_step {
  50, 8000  => (4000, 8000)
  49, 8000  => (8000, 16_000)
  300, 6000 => (4000, 8000)
  300, 5999 => (5999, 17_993)
}

// Each reading strays by up to `percent`, and the phone wakes for one second in forty.
fn noisy_sleep(asleep: Int, percent: Int, seconds: Int, seed: Int) -> List<Int> {
  var rng = random.new(seed)
  stray = asleep * percent / 100
  List.filled_by(seconds, i => {
    if i % 40 == 39 { 200_000 } else { asleep + rng.between(0, 2 * stray) - stray }
  })
}

type Twentieths = Int where 2 <= it <= 18
type LightNoise = Int where 0 <= it <= 6
type StepPercent = Int where 165 <= it <= 200

test "with noise and wake-ups too, a step changes neither level nor threshold" (
  asleep: Asleep,
  noise: LightNoise,
  step: StepPercent,
  share: Twentieths,
  is_step_down: Bool,
  seed: u16,
) {
  lower = noisy_sleep(asleep * 1000, noise, share * 100, seed)
  upper = noisy_sleep(asleep * 10 * step, noise, (20 - share) * 100, Int(seed) + 1)
  trace = trace_by_second(if is_step_down { upper + lower } else { lower + upper })
  expect sleep_level.levels(trace) == cluster_levels(lower)
}

// The meter catches the current on its way up to each paging pulse, and on its way down.
test "the edges of wake-ups don't hide a step" {
  cycles = [4, 8, 8].flat_map(asleep => [(1248, asleep), (1, 7), (30, 40), (1, 7)].repeat(100))
  expect sleep_level.levels(trace_of(cycles)) == Levels { sleeping: 4000, threshold: 8000 }
}

type AnyNoise = Int where 0 <= it <= 100

test "one sleeping current has its cluster's level and threshold, however noisy it is" (
  asleep: Microamperes,
  noise: AnyNoise,
  light_task: Plateau,
  seed: u16,
) {
  currents = noisy_sleep(asleep, noise, 2000, seed) + currents_above(asleep, [light_task])
  expect sleep_level.levels(trace_by_second(currents)) == cluster_levels(currents)
}

// The pattern comes 21 times, so it holds no current for a twentieth of the log.
test "a current that keeps going back and forth is noise, and isn't a step" (pattern: List<u8>) {
  currents = pattern.map(it => Int(it % 12) * 1000).repeat(21)
  expect sleep_level.levels(trace_by_second(currents)) == cluster_levels(currents)
}
