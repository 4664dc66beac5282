// Shifts task logs that are in times of day, and compares them with logs that were written later.
import ../rules/night { Night, Settings }
import ../rules/span { minute }
import ./logs
import ./writing { Minute, time_of_day }

type Length = Int where 0 <= it < 12 * 60
type Shift = Int where -3 * 24 * 60 <= it <= 3 * 24 * 60
type Job { start: Minute, length: Length }

// A run that's given by its duration may last for over twelve hours, or over a day.
fn task_log(jobs: [Job], later: Int, has_durations: Bool) -> Text {
  rows = jobs.map(job => {
    start = job.start + later
    last = if has_durations { Text("{3 * job.length}") } else { time_of_day(start + job.length) }
    "a,{time_of_day(start)},{last}"
  })

  "task,start,{if has_durations { "duration_min" } else { "end" }}\n{rows.join("\n")}"
}

test "a shifted log in times of day has the runs of one that was written that much later" (
  origin: Minute,
  jobs: List<Job>,
  shift: Shift,
  has_durations: Bool,
) {
  third = each(1, 160, 280, 480)
  log = logs.read_current(List.filled_by(4, i => "{time_of_day(origin + i * third)},4").join("\n"))
  logged = logs.read_runs(task_log(jobs, 0, has_durations), log)
  settings = Settings { log_shift: shift * minute }
  expect Night(log.trace, logged, settings: settings, timing: log.timing).activity.runs
    == logs.read_runs(task_log(jobs, shift, has_durations), log)
}
