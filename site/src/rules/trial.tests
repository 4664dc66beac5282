import ./examples { local, ms, radio, trace_of }
import ./model { Job, Moment, Name, Stretch, Ticks, currents_of, jobs_in, night_of, tick, ticks_of }
import ./fixes { Timeout }
import ./night { Settings }
import ./span { between, millisecond, second }

type Few = Int where 1 <= it <= 4
type Timer = Int where 0 <= it <= 14
type Fix = remove(Name) | keep(Name, Few) | stop(Name, Few) | release(Timer)

// Only the first fix of each kind for a task counts, so a longer list only adds fixes.
fn fixes_of(chosen: [Fix]) -> Fixes {
  var fixes = Fixes {}
  for fix in reverse chosen {
    match fix {
      :remove(name) => fixes.removed.add(name.name)
      :keep(name, count) => fixes.keep_one_in[name.name] = count
      :stop(name, ticks) => fixes.stop_after[name.name] = 2 * ticks * tick
      :release(ticks) => fixes.release_after = ticks * tick
    }
  }

  fixes
}

// What's left of each job, found by going through the night and letting one in so many start.
fn jobs_left(jobs: [Job], fixes: Fixes) -> List<Job?> {
  var left: List<Job?> = jobs.map(_ => none), to_skip = Map<Text, Int>()
  for now in 0..=60 {
    for at, job in jobs {
      task = job.name.name
      if job.start != now or fixes.removed.has(task) { continue }
      if (to_skip.get(task) else 0) > 0 {
        to_skip.get_or_insert(task, 0) -= 1
        continue
      }

      to_skip[task] = (fixes.keep_one_in.get(task) else 1) - 1
      limit = fixes.stop_after.get(task).map(time => time / tick) else job.ticks
      left[at] = Job { ..job, ticks: min(job.ticks, limit) }
    }
  }

  left
}

test "any fixes agree with a tick-by-tick model" (
  stretches: List<Stretch>,
  jobs: List<Job>,
  tail_ticks: Ticks,
  ends: (Moment, Moment),
  chosen: List<Fix>,
) {
  (night, fixes) = (night_of(stretches, jobs, tail_ticks), fixes_of(chosen))
  span = between(ends.0 * tick, ends.1 * tick)
  currents = currents_of(stretches)
  left = jobs_left(jobs, fixes).filter_map(job => job)

  var saving = 0, avoided = 0, still_needed = 0
  for wake in night.wakes.filter(wake => wake.span.overlaps(span)) {
    (had, kept) = (jobs_in(wake, night, jobs), jobs_in(wake, night, left))
    as_logged = ticks_of(wake.span, wake.tail, had, currents)
    fixed = ticks_of(wake.span, min(wake.tail, fixes.release_after else wake.tail), kept, currents)
    var spare_ticks = 0
    for i, it in as_logged {
      if it.payers.is_empty() or not fixed[i].needers.is_empty() { continue }
      spare_ticks += 1
      if span.has(it.time) { saving += it.excess }
    }

    avoided += Int(spare_ticks == as_logged.size)
    still_needed += Int(0 < kept.size < had.size)
  }

  trial = Trial(Frozen.of(night), fixes)
  expect trial.outlook(span, 4000).saved == saving
  expect trial.avoided_count(span) == avoided and trial.still_needed_count(span) == still_needed
}

fn charge_saved(night: Night, chosen: [Fix]) -> Int {
  Trial(Frozen.of(night), fixes_of(chosen)).outlook(night.trace.span(), 4000).saved
}

test "no fix lowers the saving, and none for a task saves more than ticking it" (
  stretches: List<Stretch>,
  jobs: List<Job>,
  tail_ticks: Ticks,
  chosen: List<Fix>,
  added: Fix,
  amounts: (Few, Few),
) {
  night = night_of(stretches, jobs, tail_ticks)
  expect charge_saved(night, []) == 0
  expect charge_saved(night, chosen) <= charge_saved(night, chosen + [added])
  expect charge_saved(night, [Fix.keep(:a, amounts.0), Fix.stop(:a, amounts.1)] + chosen)
    <= charge_saved(night, chosen + [Fix.remove(:a)])
}

test "ticks alone save what removing their tasks does" (
  stretches: List<Stretch>,
  jobs: List<Job>,
  tail_ticks: Ticks,
  ticked: List<Name>,
) {
  night = night_of(stretches, jobs, tail_ticks)
  chosen = ticked.map(name => Fix.remove(name))
  expect charge_saved(night, chosen)
    == removal.charge(night, night.trace.span(), fixes_of(chosen).removed)
}

// The run spans the wake-ups at 10 s and 30 s, and "b" is in the second too.
test "a radio run that's stopped still belongs to a wake-up that begins within a second" {
  trace = trace_of([(10_000, 4), (5000, 90), (15_000, 4), (5000, 90), (20_000, 4)])
  runs = [radio("a", 10_000, 35_000), local("b", 32_000, 33_000)]
  night = Frozen.of(Night(trace, runs, settings: Settings { usual_tail: 10 * second }))
  [within, beyond] = [19_000, 18_999].map(after => {
    var fixes = Fixes { release_after: 3 * second }
    fixes.stop_after["a"] = Timeout(after * millisecond)
    Trial(night, fixes)
  }) else panic("there are two")

  expect within.freed(trace.span()) == [ms(33_000, 34_000)]
  expect within.still_needed_count(trace.span()) == 0
  expect beyond.freed(trace.span()) == [ms(31_000, 32_000), ms(33_000, 34_000)]
  expect beyond.still_needed_count(trace.span()) == 1
}

// "a" has the wake-ups at 9 s and 29 s to itself, and shares the one at 19 s.
test "a selection is credited with the wake-ups that it touches, and no others" {
  trace = trace_of([(9000, 4), (1000, 90), (9000, 4), (1000, 90), (9000, 4), (1000, 90), (9000, 4)])
  runs = [9000, 19_000, 29_000].map(from => local("a", from, from + 1000))
  night = Night(trace, runs + [local("b", 19_000, 20_000)])
  trial = Trial(Frozen.of(night), fixes_of([Fix.remove(:a)]))
  spans = [ms(0, 39_000), ms(9999, 29_000), ms(10_000, 19_000), ms(20_000, 29_001), ms(9500, 9500)]
  expect spans.map(span => trial.avoided_count(span)) == [2, 1, 0, 1, 0]
  expect spans.map(span => trial.still_needed_count(span)) == [1, 1, 0, 0, 0]
}
