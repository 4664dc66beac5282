// The generated nights. Each has a different reason for its drain.
import random
import ../rules/activity { Run }
import ../rules/span { Span, hour, millisecond, minute, second }
import ./phone { Work }
import ./recording { Recording }

const night_length = 8 * hour
const bedtime = 23 * hour

// Work by this name draws current, and is left out of the task log.
const unlogged = ""

pub table Story | title: Str {
  messenger     | "A chatty messenger"
  shared_alarm  | "Two apps on one alarm"
  wakelock      | "A stuck wakelock"
}

// A job runs once if it has no `period`. Each run begins up to `jitter` late.
data Job {
  task: Text,
  first: Int,
  period: Int = night_length,
  jitter: Int = 400 * millisecond,
  length: Int,
  milliamperes: F64,
  uses_radio: Bool = false,
}

fn sync(task: Str, period: Int, length: Int) -> Job {
  Job { task, first: 2 * minute, period, length, milliamperes: 70.0, uses_radio: true }
}

fn chore(task: Str, period: Int, length: Int, milliamperes: F64) -> Job {
  Job { task, first: 4 * minute, period, jitter: period / 3, length, milliamperes }
}

fn jobs(story: Story) -> List<Job> {
  always: List<Job> = [
    chore("wifi-scan", 20 * minute, 3500 * millisecond, 75.0),
    chore("step-counter", 30 * minute, 250 * millisecond, 20.0),
    chore(unlogged, 95 * minute, 40 * second, 14.0),
  ]
  always + match story {
    :messenger => [
      Job { ..sync("chat-keepalive", 4 * minute, 300 * millisecond), jitter: 20 * second },
      sync("mail-sync", 15 * minute, 4 * second),
      sync("weather", 30 * minute, 1500 * millisecond),
      Job { ..sync("photo-backup", night_length, 2 * minute), first: 200 * minute },
    ]
    :shared_alarm => [
      sync("mail-sync", 4 * minute, 1400 * millisecond),
      sync("calendar-sync", 4 * minute, 1100 * millisecond),
      Job { ..sync("news-feed", 16 * minute, 2 * second), first: 8 * minute },
    ]
    :wakelock => [
      Job { task: "media-scanner", first: 170 * minute, length: 75 * minute, milliamperes: 12.0 },
      sync("mail-sync", 15 * minute, 4 * second),
      sync("weather", 30 * minute, 1500 * millisecond),
    ]
  }
}

fn schedule(story: Story, seed: Int) -> List<Work> {
  var rng = random.new(seed), planned = List<Work>()
  for job in jobs(story) {
    for due in job.first..night_length - job.jitter - 2 * job.length by job.period {
      from = due + rng.below(job.jitter / millisecond) * millisecond
      length = job.length / millisecond * rng.between(70, 130) / 100 * millisecond
      span = Span { from, to: from + length }
      run = Run { task: job.task, span, uses_radio: job.uses_radio }
      planned.push(Work { run, milliamperes: job.milliamperes })
    }
  }

  planned
}

pub fn generate(story: Story, seed: Int) -> Recording {
  planned = schedule(story, seed)
  Recording {
    trace: phone.measure(planned, night_length, seed),
    runs: planned.map(work => work.run).filter(run => run.task != unlogged),
    origin: bedtime,
    timing: :dated,
  }
}
