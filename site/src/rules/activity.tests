import ./examples { local, ms }

test "a long run is found behind the short ones that began after it" {
  activity = Activity([local("c", 50, 60), local("b", 10, 20), local("a", 0, 100)])
  expect activity.during(ms(20, 50)) == [local("a", 0, 100)]
  expect activity.during(ms(19, 51)).map(run => run.task) == ["a", "b", "c"]
  expect activity.during(ms(100, 200)).is_empty()
}
