import ./examples { local, ms }

test "a long run is found behind the short ones that began after it" {
  activity = Activity([local("c", 50, 60), local("b", 10, 20), local("a", 0, 100)])
  expect activity.during(ms(20, 50)) == [local("a", 0, 100)]
  expect activity.during(ms(19, 51)).map(run => run.task) == ["a", "b", "c"]
  expect activity.during(ms(100, 200)).is_empty()
}

test "a run is found at its very end, whether it counts as short or long" {
  activity = Activity([local("short", 0, 30_000), local("long", -1, 30_000)])
  expect activity.during(ms(29_999, 30_000)).map(run => run.task) == ["long", "short"]
}
