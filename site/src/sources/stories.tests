// The phone's model knows the truth about a night, so the analysis can be checked against it.
import ../rules/activity { tasks_of }
import ../rules/bill
import ../rules/night { Night }
import ../rules/removal
import ../rules/trace { Trace }

fn analyze(story: Story, seed: Int) -> Night {
  recording = generate(story, seed)
  Night(recording.trace, recording.runs)
}

test "the analysis finds the model's sleeping level and radio timer, and every run" (story: Story) {
  night = analyze(story, 1)
  expect (F64(night.levels.sleeping) - phone.sleeping_milliamperes * 1000.0).abs() < 20.0
  expect night.usual_tail == phone.radio_timer
  expect night.stray_run_count() == 0
}

// Takes each task out of the schedule in turn, and measures the phone again.
fn expect_cautious_savings(planned: [Work], seed: Int) {
  runs = planned.map(work => work.run).filter(run => run.task != unlogged)
  night = Night(phone.measure(planned, night_length, seed), runs)
  whole = night.trace.span()
  measured = night.trace.charge(whole)
  for task in tasks_of(runs) {
    without = phone.measure(planned.filter(work => work.run.task != task), night_length, seed)
    truly_saved = measured - without.charge(whole)

    // The two nights have different noise, which comes to as much as a quarter of a percent.
    expect removal.charge(night, whole, Set.of([task])) <= truly_saved + measured / 300
  }
}

test "on the night that opens first, no task is credited with more than it saves" (story: Story) {
  expect_cautious_savings(schedule(story, 1), 1)
}

// Work that isn't logged can't be told from a longer tail, if it comes at the end of one.
test "if all work is logged, no task is credited with more than it saves" (story: Story) {
  set_time_limit(2m)
  for seed in 0..12 {
    expect_cautious_savings(schedule(story, seed).filter(work => work.run.task != unlogged), seed)
  }
}

// What a meter would log if it took the current once a second.
fn read_each_second(trace: Trace) -> Trace {
  var slow = Trace()
  while slow.end < trace.end {
    slow.extend(slow.end + second, trace.readings[trace.position_at(slow.end)].current)
  }

  slow
}

test "a meter that reads once a second leaves no radio run or tail unexplained" (story: Story) {
  planned = schedule(story, 1).filter(work => work.run.uses_radio)
  runs = planned.map(work => work.run)
  night = Night(read_each_second(phone.measure(planned, night_length, 1)), runs)
  expect runs.all(run => night.wakes.any(wake => wake.runs.has(run)))
  expect night.wakes.all(wake => wake.slices.all(slice => not slice.payers.is_empty()))
}

test "each story has its culprit" {
  culprits = Story.all.map(story => {
    night = analyze(story, 2)
    Text(bill.of(night, night.trace.span()).ranking()[0].0)
  })

  expect culprits == ["chat-keepalive", "mail-sync", "media-scanner"]
}

test "two apps on one alarm save little apart, and much together" {
  night = analyze(:shared_alarm, 1)
  whole = night.trace.span()
  mail = removal.charge(night, whole, Set.of(["mail-sync"]))
  calendar = removal.charge(night, whole, Set.of(["calendar-sync"]))
  expect removal.charge(night, whole, Set.of(["mail-sync", "calendar-sync"]))
    > 10 * (mail + calendar)
}
