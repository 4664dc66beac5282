part of fixes

// With the positions in order, the runs that come before one are those that are listed before it.
proof fn place_in_order(runs: [Run], order: [Int], step: Int) {
  require is_permutation(order, range_list(0, runs.size)) and 0 <= step < order.size
  require every i in order { 0 <= i < runs.size }
  require every later in 0..order.size {
    every earlier in 0..later { comes_before(runs, order[earlier], order[later]) }
  }

  spec at = order[step]
  claim place_of(runs, at) == order[..step].count(i => runs[i].task == runs[at].task)

  prove place_of(runs, at)
    == order.count(i => runs[i].task == runs[at].task and comes_before(runs, i, at))
  prove every i in order[step..] { not comes_before(runs, i, at) }
  prove every i in order[..step] { comes_before(runs, i, at) }
  prove identical(order, order[..step] + order[step..])
}
