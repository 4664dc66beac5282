part of statement

proof fn floors_and_remainders(charges: [Int], step: Int) {
  require step > 0
  claim charges.sum()
    == step * charges.sum(charge => charge / step) + charges.sum(charge => charge % step)
}

// If the remainders come to about `spare` steps, then at least that many of them aren't zero.
proof fn only_inexact_are_raised(remainders: [Int], step: Int, spare: Int) {
  require every remainder in remainders { 0 <= remainder < step }
  require every later in 0..remainders.size {
    every earlier in 0..later { remainders[earlier] >= remainders[later] }
  }

  require step > 0 and spare * step - remainders.sum() < step
  claim every at, remainder in remainders {
    if at < spare { remainder > 0 }
  } by {
    // If this one is zero then so are all the later ones, and the earlier ones come to too little.
    if at < spare and remainder == 0 { sum_bounds(remainders[..at], it => it, 0, step) }
  }
}
