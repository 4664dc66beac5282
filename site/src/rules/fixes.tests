import ./examples { local, radio }
import ./span { second }

fn one_in(count: OneIn) -> Fixes {
  Fixes { keep_one_in: Map.of(["a"], task => (Text(task), count)) }
}

test "a task's runs are counted in order of start, with ties in the log's order" {
  runs = [
    local("a", 30, 31),
    local("b", 15, 16),
    local("a", 10, 19),
    local("a", 10, 11),
    local("a", -5, 0),
    local("b", 40, 41),
  ]
  expect one_in(1).which_remain(runs) == [true, true, true, true, true, true]
  expect one_in(2).which_remain(runs) == [false, true, false, true, true, true]
  expect one_in(3).which_remain(runs) == [true, true, false, false, true, true]
  expect one_in(1_000_000).which_remain(runs) == [false, true, false, false, true, true]
}

test "runs that are just alike are counted one by one" {
  expect one_in(2).which_remain(List.filled(3, local("a", 0, 1))) == [true, false, true]
}

test "a task that's removed has no runs, whatever else is set for it" {
  fixes = Fixes { ..one_in(2), removed: Set.of(["a"]) }
  expect fixes.which_remain([local("a", 0, 1), local("b", 0, 1)]) == [false, true]
}

test "a timeout stops only the longer runs of its own task" {
  fixes = Fixes { stop_after: Map.of(["a"], task => (Text(task), Timeout(2 * second))) }
  runs = [radio("a", 500, 2501), local("a", 500, 2499), local("b", 0, 9000)]
  expect runs.map(run => fixes.until_stopped(run)) == [radio("a", 500, 2500), runs[1], runs[2]]
}

test "releasing the radio never makes a tail longer" {
  fixes = Fixes { release_after: 2 * second }
  expect fixes.shortened(10 * second) == 2 * second and fixes.shortened(second) == second
  expect Fixes {}.shortened(10 * second) == 10 * second
}

test "a task's pace is the mean time between its starts, in any order" {
  runs = [local("a", 9000, 9001), local("b", 0, 1), local("a", 1000, 5000), local("a", 2000, 2001)]
  expect pace_of("a", runs) == Pace { count: 3, mean_gap: 4 * second }
  expect pace_of("b", runs) == Pace { count: 1, mean_gap: none }
  expect pace_of("c", runs) == Pace { count: 0, mean_gap: none }
}
