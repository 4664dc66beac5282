// Compares bills and savings with the slow model.
import ./activity { Run }
import ./bill
import ./examples { local, ms, trace_of }
import ./fixes { Fixes }
import ./model {
  Job, Moment, Name, PulseTicks, Stretch, Ticks, currents_of, jobs_in, night_of, tasks, tick,
  ticks_of, wake_ups_of,
}
import ./paging { pulse_count }
import ./span { between }
import ./trial { Trial }

test "bills and savings agree with a tick-by-tick model" (
  stretches: List<Stretch>,
  jobs: List<Job>,
  tail_ticks: Ticks,
  ends: (Moment, Moment),
  dropped: List<Name>,
  pulse_ticks: PulseTicks?,
) {
  night = night_of(stretches, jobs, tail_ticks, pulse_ticks: pulse_ticks)
  removed = Set.of(dropped.map(name => Text(name.name)))
  span = between(ends.0 * tick, ends.1 * tick)
  currents = currents_of(stretches)

  var sleep = 0, saved = 0, owed = Map<Text, Int>(), paging = 0, pulses = Set<Int>()
  for at, drawn in currents {
    if span.has(at * tick) { sleep += drawn * tick }
  }

  for wake in night.wakes {
    its_jobs = jobs_in(wake, night, jobs)
    is_pulse = its_jobs.is_empty() and wake.span.length() <= (pulse_ticks else 0) * tick
    for it in ticks_of(wake.span, wake.tail, its_jobs, currents) {
      if not span.has(it.time) { continue }
      sleep -= it.excess
      for task in it.payers { owed.get_or_insert(task, 0) += it.excess / it.payers.size }
      if not it.payers.is_empty() and it.needers.all(task => removed.has(task)) {
        saved += it.excess
      }

      if is_pulse {
        paging += it.excess
        pulses.add(wake.span.from)
      }
    }
  }

  found = bill.of(night, span)
  expect found.sleep == sleep and charge(night, span, removed) == saved
  expect found.paging == paging and pulse_count(night, span) == pulses.size
  if outlook_without(night, span, removed, 4000).hours_gained() is some(hours) {
    expect hours >= 0.0 and (hours > 0.0) == (saved > 0)
  }

  expect night.stray_run_count() == jobs.count(job => wake_ups_of(job, night).is_empty())
  for task in tasks {
    // The model divides each tick, and the bill each slice, so they drop different remainders.
    share = found.shares.get(task)?.total() else 0
    expect 0 <= share - (owed.get(task) else 0) <= span.length() / tick
    expect charge(night, span, Set.of([task])) <= share
  }
}

// Every wake-up is short, so each is a pulse, or is a little too long, or has a run.
test "paging takes nothing from sleep, from a task or from a saving" (
  bursts: List<(PulseTicks, Ticks)>,
  jobs: List<Job>,
  tail_ticks: Ticks,
  pulse_ticks: PulseTicks,
  ends: (Moment, Moment),
) {
  stretches = bursts.flat_map(((awake, gap)) => [
    Stretch { ticks: awake, level: :busy },
    Stretch { ticks: gap, level: :asleep },
  ])
  blank = night_of(stretches, jobs, tail_ticks)
  paged = night_of(stretches, jobs, tail_ticks, pulse_ticks: pulse_ticks)
  span = between(ends.0 * tick, ends.1 * tick)
  (before, after) = (bill.of(blank, span), bill.of(paged, span))
  expect after.measured == before.measured and after.sleep == before.sleep
  expect after.shares == before.shares and after.paging + after.unexplained == before.unexplained
  expect charge(paged, span, Set.of(tasks)) == charge(blank, span, Set.of(tasks))
}

test "a task that only ever runs beside another saves nothing" (
  stretches: List<Stretch>,
  jobs: List<Job>,
  tail_ticks: Ticks,
) {
  twins = jobs.flat_map(job => [Job { ..job, name: :a }, Job { ..job, name: :b }])
  night = night_of(stretches, twins, tail_ticks)
  expect charge(night, night.trace.span(), Set.of(["a"])) == 0
  trial = Trial(Frozen.of(night), Fixes { removed: Set.of(["a"]) })
  expect trial.avoided_count(night.trace.span()) == 0
}

test "the time that's freed is cut to the selection, and no moment of it comes twice" {
  trace = trace_of([(9000, 4), (5000, 90), (9000, 4), (1000, 90), (9000, 4)])
  runs = [local("a", 9000, 14_000), local("a", 9000, 14_000), local("b", 11_000, 12_000)]
  night = Night(trace, runs + [local("a", 23_000, 24_000)])
  expect freed_without(night, ms(10_500, 23_250), Set.of(["a"]))
    == [ms(10_500, 11_000), ms(12_000, 13_000), ms(23_000, 23_250)]
}

// 4 mA for 20 s, and 36 mA more for 10 s of it, is 22 mA on average.
test "standby is the battery over the average current, with and without what's saved" {
  night = Night(trace_of([(10_000, 4), (10_000, 40)]), [local("a", 10_000, 20_000)])
  without = outlook_without(night, ms(0, 20_000), Set.of(["a"]), 2200)
  expect without.before == 100.0 and without.after == 550.0 and without.hours_gained() == 450.0
  expect outlook_without(night, ms(0, 10_000), Set.of(["a"]), 2200).hours_gained() == 0.0
}

// "a" shares its first two wake-ups with "b" and its third with "c". "d" has three others with "c".
test "a task's companion is the one that shares the most with it in the selection" {
  groups: List<Text> = ["a b", "b a", "a c", "c d", "c d", "c d"]
  var runs = List<Run>()
  for i, group in groups {
    for task in group.split(' ') { runs.push(local(task, i * 10_000, i * 10_000 + 1000)) }
  }

  night = Night(trace_of(groups.flat_map(_ => [(1000, 90), (9000, 4)])), runs)
  expect closest_companion(night, ms(0, 60_000), "a") == "b"
  expect closest_companion(night, ms(15_000, 60_000), "a") == "c"
  expect closest_companion(night, ms(25_000, 60_000), "a") is none
}

test "a task's companion needs the most of the charge that it pays for" (
  stretches: List<Stretch>,
  jobs: List<Job>,
  tail_ticks: Ticks,
  ends: (Moment, Moment),
) {
  night = night_of(stretches, jobs, tail_ticks)
  span = between(ends.0 * tick, ends.1 * tick)
  currents = currents_of(stretches)

  var needed = Map<Text, Int>()
  for wake in night.wakes {
    for it in ticks_of(wake.span, wake.tail, jobs_in(wake, night, jobs), currents) {
      if not span.has(it.time) or not it.payers.has("a") or it.excess == 0 { continue }
      for other in it.needers {
        if other != "a" { needed.get_or_insert(other, 0) += it.excess }
      }
    }
  }

  named = closest_companion(night, span, "a")
  expect named.map(other => needed.get(other) else 0) == needed.values().max()
}
