import ./examples { local, ms, radio }
import ./span { millisecond, second }

// Each slice's end in milliseconds, and who pays for it. Neighbors that read the same are joined.
fn payments(wake: Wake) -> List<(Int, Text)> {
  var found = List<(Int, Text)>()
  for slice in wake.slices {
    payers = slice.payers.map((task, cause) => "{task} {cause.name}").sorted().join(", ")
    if found.last()?.1 == payers { _ = found.pop() }
    found.push((slice.span.to / millisecond, payers))
  }

  found
}

fn freed_ms(wake: Wake, removed: [Text]) -> Int {
  wake.freed_without_tasks(Set.of(removed)).sum(span => span.length()) / millisecond
}

fn is_all_freed(wake: Wake, removed: [Text]) -> Bool {
  wake.freed_keeping_runs(wake.runs.filter(run => not removed.has(run.task)), wake.tail)
    == [wake.span]
}

test "a task alone pays for waking, its work and its tail, and frees them all" {
  wake = Wake(ms(0, 12_000), [radio("a", 50, 2000)], 10 * second)
  expect payments(wake) == [(50, "a waking"), (2000, "a work"), (12_000, "a tail")]
  expect freed_ms(wake, ["a"]) == 12_000 and is_all_freed(wake, ["a"])
}

test "two tasks share the time that they both work, and the tail that they both leave" {
  wake = Wake(ms(0, 15_000), [radio("a", 50, 3000), radio("b", 2000, 5000)], 10 * second)
  expect payments(wake) == [
    (50, "a waking, b waking"),
    (2000, "a work"),
    (3000, "a work, b work"),
    (5000, "b work"),
    (13_000, "a tail, b tail"),
    (15_000, "b tail"),
  ]

  // Each frees one second, and neither frees the first second or the last.
  expect wake.freed_without_tasks(Set.of(["a"])) == [ms(1000, 2000)]
  expect wake.freed_without_tasks(Set.of(["b"])) == [ms(13_000, 14_000)]
  expect not is_all_freed(wake, ["a"])
  expect freed_ms(wake, ["a", "b"]) == 15_000 and is_all_freed(wake, ["a", "b"])
}

test "work that doesn't use the radio shares with a tail, and leaves none of its own" {
  wake = Wake(ms(0, 11_000), [radio("a", 0, 1000), local("b", 4000, 5000)], 10 * second)
  expect payments(wake)
    == [(1000, "a work"), (4000, "a tail"), (5000, "a tail, b work"), (11_000, "a tail")]
  expect freed_ms(wake, ["b"]) == 0 and wake.time_in_tail() == 10 * second
}

test "a task that overlaps itself takes one share" {
  wake = Wake(ms(0, 90), [local("a", 0, 90), local("a", 0, 90), local("b", 0, 90)], 0)
  expect payments(wake) == [(90, "a work, b work")]
}

test "a task that visits someone else's wake-up pays for its visit alone" {
  wake = Wake(ms(0, 60_000), [local("a", 20_000, 21_000)], 10 * second)
  expect payments(wake) == [(20_000, ""), (21_000, "a work"), (60_000, "")]
  expect freed_ms(wake, ["a"]) == 1000 and not is_all_freed(wake, ["a"])
}

test "nothing avoids a wake-up that has no tasks" {
  wake = Wake(ms(0, 500), [], 10 * second)
  expect payments(wake) == [(500, "")] and not is_all_freed(wake, ["a"])
}

test "a run that's kept needs its work, the tail that it's left, and the first and last second" {
  wake = Wake(ms(0, 20_000), [radio("a", 0, 4000), radio("a", 6000, 10_000)], 10 * second)
  expect wake.freed_keeping_runs([radio("a", 6000, 7000)], 2 * second)
    == [ms(1000, 6000), ms(9000, 19_000)]
  expect wake.freed_keeping_runs(wake.runs, wake.tail).is_empty()
  expect wake.freed_keeping_runs([], wake.tail) == [wake.span] and wake.is_all_paid_for()
}

test "unexplained time isn't freed, even if no run is kept" {
  wake = Wake(ms(0, 60_000), [local("a", 20_000, 21_000)], 10 * second)
  expect wake.freed_keeping_runs([], 0) == [ms(20_000, 21_000)] and not wake.is_all_paid_for()
}
