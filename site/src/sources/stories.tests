// The phone's model knows the truth about a night, so the analysis can be checked against it.
import ../rules/activity { tasks_of }
import ../rules/bill
import ../rules/night { Night }
import ../rules/saving

fn analyze(story: Story, seed: Int) -> Night {
  recording = generate(story, seed)
  Night(recording.trace, recording.runs)
}

test "the analysis finds the model's sleeping level and radio timer, and every run" (story: Story) {
  night = analyze(story, 1)
  expect (F64(night.levels.sleeping) - phone.sleeping_milliamperes * 1000.0).abs() < 20.0
  expect night.usual_tail == phone.radio_timer
  expect night.stray_run_count() == 0
}

test "a task is credited with no more than the phone really saves without it" (story: Story) {
  set_time_limit(2m)
  night = analyze(story, 1)
  whole = night.trace.span()
  measured = night.trace.charge(whole)
  for task in tasks_of(night.activity.runs) {
    without = phone.measure(schedule(story, 1).filter(it => it.run.task != task), night_length, 1)
    truly_saved = measured - without.charge(whole)

    // The two nights have different noise, which comes to about a thousandth of the charge.
    expect saving.charge(night, whole, Set.of([task])) <= truly_saved + measured / 300
  }
}

test "each story has its culprit" {
  culprits = Story.all.map(story => {
    night = analyze(story, 2)
    Text(bill.of(night, night.trace.span()).ranking()[0].0)
  })

  expect culprits == ["chat-keepalive", "mail-sync", "media-scanner"]
}

test "two apps on one alarm save little apart, and much together" {
  night = analyze(:shared_alarm, 1)
  whole = night.trace.span()
  mail = saving.charge(night, whole, Set.of(["mail-sync"]))
  calendar = saving.charge(night, whole, Set.of(["calendar-sync"]))
  expect saving.charge(night, whole, Set.of(["mail-sync", "calendar-sync"]))
    > 10 * (mail + calendar)
}
