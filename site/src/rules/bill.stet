// Where the charge of any span of a night went.
import ./activity { Run }
import ./night { Night }
import ./paging { are_alike, is_paging, is_pulse }
import ./span { Span }
import ./trace { excess_is_part }
import ./wake { Cause, Slice, Wake, pays_for }

part proofs/bill

pub data Share { work: Int = 0, tail: Int = 0, waking: Int = 0 }
  where work >= 0 and tail >= 0 and waking >= 0

pub fn Share.total(self) -> Int { @work + @tail + @waking }

fn Share.plus(self, cause: Cause, amount: Int) -> Share {
  match cause {
    :work => Share { ..self, work: @work + amount }
    :tail => Share { ..self, tail: @tail + amount }
    :waking => Share { ..self, waking: @waking + amount }
  }
}

pub type Bill {
  pub readonly measured: Int = 0,
  pub readonly sleep: Int = 0,
  pub readonly shares: Map<Text, Share> = Map(),
  pub readonly paging: Int = 0,
  pub readonly unexplained: Int = 0,
}
  claim @measured == @sleep + sum_of(@shares) + @paging + @unexplained
  claim @sleep >= 0 and @paging >= 0 and @unexplained >= 0

spec fn sum_of(shares: Map<Text, Share>) -> Int {
  shares.values().sum(share => share.work + share.tail + share.waking)
}

spec fn owed(shares: Map<Text, Share>, task: Text, cause: Cause) -> Int {
  share = shares.get(task) else return 0
  match cause {
    :work => share.work
    :tail => share.tail
    :waking => share.waking
  }
}

// What a task owes for one cause in a span. In each slice where it pays for that, it's an equal
// part of the charge above the sleeping level.
spec fn due(night: Night, span: Span, task: Text, cause: Cause) -> Int {
  night.wakes.sum(wake => due_in(wake.slices, night, span, task, cause))
}

spec fn due_in(slices: [Slice], night: Night, span: Span, task: Text, cause: Cause) -> Int {
  slices.sum(slice => portion(excess_in(slice.span, night, span), slice.payers, task, cause))
}

spec fn portion(charge: Int, payers: Map<Text, Cause>, task: Text, cause: Cause) -> Int {
  if payers.get(task) == some(cause) { charge / payers.size } else { 0 }
}

// The charge above the sleeping level in as much of `part` as is inside `span`.
spec fn excess_in(part: Span, night: Night, span: Span) -> Int {
  night.excess.drawn_before(span.nearest(part.to))
    - night.excess.drawn_before(span.nearest(part.from))
}

spec fn paging_in(wake: Wake, night: Night, span: Span) -> Int {
  if is_paging(night, wake.span) { excess_in(wake.span, night, span) } else { 0 }
}

// The bill is added up a piece at a time, and nothing is left over to be explained away.
pub fn of(night: Night, span: Span) -> Bill {
  claim result.measured == night.trace.drawn(span)

  // Sleeping drain is everything but what's above the sleeping level in a wake-up.
  claim result.sleep == result.measured - night.wakes.sum(wake => excess_in(wake.span, night, span))

  // Paging is what the pulses drew above the sleeping level.
  claim result.paging == night.wakes.sum(wake => paging_in(wake, night, span))
  claim if night.longest_pulse is none { result.paging == 0 }
  claim every task: Text {
    every cause: Cause {
      owed(result.shares, task, cause) == due(night, span, task, cause)
    }
  }

  var bill = Bill {}, billed_to = span.from
  wakes = night.wakes_in(span)
  for i, wake in wakes {
    invariant bill.measured == night.trace.drawn(Span { from: span.from, to: billed_to })
    invariant bill.sleep
      == bill.measured - wakes[..i].sum(done => excess_in(done.span, night, span))
    invariant bill.paging == wakes[..i].sum(done => paging_in(done, night, span))
    invariant every task: Text {
      every cause: Cause {
        owed(bill.shares, task, cause)
          == wakes[..i].sum(done => due_in(done.slices, night, span, task, cause))
      }
    }

    awake = wake.span.within(span)
    bill.add_sleep(night.trace.charge(Span { from: billed_to, to: awake.from }))
    if is_pulse(night, wake) {
      proof nobody_pays_for_a_pulse(wake, night, span)
      bill.add_pulse(night, awake)
    } else {
      bill.add_wake(night, wake, span)
    }

    billed_to = awake.to
  }

  bill.add_sleep(night.trace.charge(Span { from: billed_to, to: span.to }))
  proof only_overlapping_wakes_count(night, span)
  bill
}

// Whatever is taken for paging comes out of what's unexplained, and never out of sleep or a task.
pub proof fn paging_moves_only_unexplained(one: Night, other: Night, span: Span) {
  require are_alike(one, other)
  claim if of(one, span) returns before {
    if of(other, span) returns after {
      after.measured == before.measured and after.sleep == before.sleep and every task: Text {
        every cause: Cause {
          owed(after.shares, task, cause) == owed(before.shares, task, cause)
        }
      }
    }
  }
}

// A task is never charged for a span unless it has a run in one of that span's wake-ups.
pub proof fn bystanders_pay_nothing(night: Night, span: Span, task: Text, cause: Cause) {
  require every wake in night.wakes {
    every run in wake.runs { run.task != task or not wake.span.overlaps(span) }
  }

  claim due(night, span, task, cause) == 0

  prove every wake in night.wakes { due_in(wake.slices, night, span, task, cause) == 0 } by {
    if wake.span.overlaps(span) {
      prove every slice in wake.slices { not slice.payers.has(task) } by {
        payers_are_as_ruled(wake, slice, task)
      }
    }
  }
}

// Two tasks that always run together pay exactly the same, whatever their names or order.
pub proof fn twins_pay_alike(night: Night, span: Span, one: Text, other: Text, cause: Cause) {
  require has_twins(night.activity.runs, one, other) and has_twins(night.activity.runs, other, one)
  claim due(night, span, one, cause) == due(night, span, other, cause)

  prove every wake in night.wakes {
    due_in(wake.slices, night, span, one, cause) == due_in(wake.slices, night, span, other, cause)
  } by {
    prove has_twins(wake.runs, one, other) and has_twins(wake.runs, other, one)
    prove every slice in wake.slices { slice.payers.get(one) == slice.payers.get(other) } by {
      payers_are_as_ruled(wake, slice, one)
      payers_are_as_ruled(wake, slice, other)
    }
  }
}

// Each run of `task` has one just like it of `twin`.
spec fn has_twins(runs: [Run], task: Text, twin: Text) -> Bool {
  every run in runs {
    if run.task == task {
      any like in runs {
        like.task == twin and like.span == run.span and like.uses_radio == run.uses_radio
      }
    }
  }
}

fn Bill.add_sleep(edit self, charge: Int) {
  require charge >= 0

  @measured += charge
  @sleep += charge
}

// `part` is as much of a paging pulse as is being billed.
fn Bill.add_pulse(edit self, night: Night, part: Span) {
  proof excess_is_part(night.excess, night.trace, night.levels.sleeping, part)
  excess = night.excess.charge(part)
  @add_sleep(night.trace.charge(part) - excess)
  @measured += excess
  @paging += excess
}

fn Bill.add_wake(edit self, night: Night, wake: Wake, span: Span) {
  claim @paging == old @paging
  claim @measured == old @measured + night.trace.drawn(wake.span.within(span))
  claim @measured - @sleep == old (@measured - @sleep) + excess_in(wake.span, night, span)
  claim every task: Text {
    every cause: Cause {
      owed(@shares, task, cause)
        == owed(old @shares, task, cause) + due_in(wake.slices, night, span, task, cause)
    }
  }

  // A phone that's held awake all night has one wake-up of many thousands of slices.
  first = wake.slices.partition_point(slice => slice.span.to <= span.from)
  proof nothing_is_due(wake.slices[..first], night, span)
  for i in first..wake.slices.size {
    spec billed_to = if i == 0 { wake.span.from } else { wake.slices[i - 1].span.to }

    invariant @measured
      == old @measured
        + night.trace.drawn_before(span.nearest(billed_to))
        - night.trace.drawn_before(span.nearest(wake.span.from))
    invariant @measured - @sleep
      == old (@measured - @sleep)
        + excess_in(Span { from: wake.span.from, to: billed_to }, night, span)
    invariant every task: Text {
      every cause: Cause {
        owed(@shares, task, cause)
          == owed(old @shares, task, cause) + due_in(wake.slices[..i], night, span, task, cause)
      }
    }

    if wake.slices[i].span.from >= span.to {
      proof nothing_is_due(wake.slices[i..], night, span)
      break
    }

    @add_slice(night, wake.slices[i], span)
  }
}

// The phone would have drawn its sleeping current anyway, so tasks pay only for what's above it.
fn Bill.add_slice(edit self, night: Night, slice: Slice, span: Span) {
  claim @measured == old @measured + night.trace.drawn(slice.span.within(span))
  claim @measured - @sleep == old (@measured - @sleep) + excess_in(slice.span, night, span)
  claim every task: Text {
    every cause: Cause {
      owed(@shares, task, cause)
        == owed(old @shares, task, cause)
          + portion(excess_in(slice.span, night, span), slice.payers, task, cause)
    }
  }

  part = slice.span.within(span)

  // This is why what's left for sleep is never negative.
  proof excess_is_part(night.excess, night.trace, night.levels.sleeping, part)
  excess = night.excess.charge(part)
  @add_sleep(night.trace.charge(part) - excess)
  @split(excess, slice.payers)
}

// Each payer gets exactly the same. The few picocoulombs that won't divide are unexplained.
fn Bill.split(edit self, charge: Int, payers: Map<Text, Cause>) {
  require charge >= 0
  claim @measured == old @measured + charge and @sleep == old @sleep
  claim every task: Text {
    every cause: Cause {
      owed(@shares, task, cause)
        == owed(old @shares, task, cause) + portion(charge, payers, task, cause)
    }
  }

  each = if payers.is_empty() { 0 } else { charge / payers.size }
  for task, cause in payers {
    invariant sum_of(@shares) == sum_of(old @shares) + each * (payers.size - _rest.size())
    invariant every other: Text {
      every reason: Cause {
        owed(@shares, other, reason) - owed(old @shares, other, reason)
          == if payers.get(other) == some(reason) and not _rest.has(other) { each } else { 0 }
      }
    }

    @shares[task] = (@shares.get(task) else Share {}).plus(cause, each)
  }

  @measured += charge
  @unexplained += charge - each * payers.size
}

// The tasks that used any charge, with the costliest first. A tie goes by name.
pub fn Bill.ranking(self) -> List<(Text, Share)> {
  claim every (task, share) in result { @shares.get(task) == share and share.total() > 0 }
  claim every task, share in @shares { share.total() == 0 or result.has((task, share)) }
  claim every later in 0..result.size {
    every earlier in 0..later {
      result[earlier].0 != result[later].0 and result[earlier].1.total() >= result[later].1.total()
    }
  }

  claim result.sum(((_, share)) => share.total()) == @measured - @sleep - @paging - @unexplained

  var ranked = @shares.map((task, share) => (task, share)).filter(((_, share)) => share.total() > 0)
  ranked.sort_by(((task, share)) => (-share.total(), task[..]))
  ranked
}
