// Where the charge of any span of a night went.
import ./night { Night }
import ./span { Span }
import ./trace { excess_is_part }
import ./wake { Cause, Slice, Wake }

pub data Share { work: Int = 0, tail: Int = 0, waking: Int = 0 }
  where work >= 0 and tail >= 0 and waking >= 0

pub fn Share.total(self) -> Int { @work + @tail + @waking }

fn Share.plus(self, cause: Cause, amount: Int) -> Share {
  match cause {
    :work => Share { ..self, work: @work + amount }
    :tail => Share { ..self, tail: @tail + amount }
    :waking => Share { ..self, waking: @waking + amount }
  }
}

pub type Bill {
  pub readonly measured: Int = 0,
  pub readonly sleep: Int = 0,
  pub readonly shares: Map<Text, Share> = Map(),
  pub readonly unexplained: Int = 0,
}
  claim @measured == @sleep + sum_of(@shares) + @unexplained
  claim @sleep >= 0 and @unexplained >= 0

spec fn sum_of(shares: Map<Text, Share>) -> Int {
  shares.values().sum(share => share.work + share.tail + share.waking)
}

spec fn owed(shares: Map<Text, Share>, task: Text) -> Int {
  share = shares.get(task) else return 0
  share.work + share.tail + share.waking
}

// The bill is added up a piece at a time, and nothing is left over to be explained away.
pub fn of(night: Night, span: Span) -> Bill {
  claim result.measured == night.trace.drawn(span)

  var bill = Bill {}, billed_to = span.from
  wakes = night.wakes_in(span)
  for wake in wakes {
    invariant bill.measured == night.trace.drawn(Span { from: span.from, to: billed_to })

    awake = wake.span.within(span)
    bill.add_sleep(night.trace.charge(Span { from: billed_to, to: awake.from }))
    bill.add_wake(night, wake, span)
    billed_to = awake.to
  }

  bill.add_sleep(night.trace.charge(Span { from: billed_to, to: span.to }))
  bill
}

fn Bill.add_sleep(edit self, charge: Int) {
  require charge >= 0

  @measured += charge
  @sleep += charge
}

fn Bill.add_wake(edit self, night: Night, wake: Wake, span: Span) {
  claim @measured == old @measured + night.trace.drawn(wake.span.within(span))

  // A phone that's held awake all night has one wake-up of many thousands of slices.
  first = wake.slices.partition_point(slice => slice.span.to <= span.from)
  for i in first..wake.slices.size {
    spec billed_to = if i == 0 { wake.span.from } else { wake.slices[i - 1].span.to }

    invariant @measured
      == old @measured
        + night.trace.drawn_before(span.nearest(billed_to))
        - night.trace.drawn_before(span.nearest(wake.span.from))

    if wake.slices[i].span.from >= span.to { break }
    @add_slice(night, wake.slices[i], span)
  }
}

// The phone would have drawn its sleeping current anyway, so tasks pay only for what's above it.
fn Bill.add_slice(edit self, night: Night, slice: Slice, span: Span) {
  claim @measured == old @measured + night.trace.drawn(slice.span.within(span))

  part = slice.span.within(span)

  // This is why what's left for sleep is never negative.
  proof excess_is_part(night.excess, night.trace, night.levels.sleeping, part)
  excess = night.excess.charge(part)
  @add_sleep(night.trace.charge(part) - excess)
  @split(excess, slice.payers)
}

// Each payer gets exactly the same. The few picocoulombs that won't divide are unexplained.
fn Bill.split(edit self, charge: Int, payers: Map<Text, Cause>) {
  require charge >= 0
  claim @measured == old @measured + charge and @sleep == old @sleep
  claim every task: Text {
    owed(@shares, task) - owed(old @shares, task)
      == if payers.has(task) { charge / payers.size } else { 0 }
  }

  each = if payers.is_empty() { 0 } else { charge / payers.size }
  for task, cause in payers {
    invariant sum_of(@shares) == sum_of(old @shares) + each * (payers.size - _rest.size())
    invariant every other: Text {
      owed(@shares, other) - owed(old @shares, other)
        == if payers.has(other) and not _rest.has(other) { each } else { 0 }
    }

    @shares[task] = (@shares.get(task) else Share {}).plus(cause, each)
  }

  @measured += charge
  @unexplained += charge - each * payers.size
}

// The tasks that used any charge, with the costliest first. A tie goes by name.
pub fn Bill.ranking(self) -> List<(Text, Share)> {
  claim every i in 1..result.size { result[i - 1].1.total() >= result[i].1.total() }

  var ranked = @shares.map((task, share) => (task, share)).filter(((_, share)) => share.total() > 0)
  ranked.sort_by(((task, share)) => (-share.total(), task[..]))
  ranked
}
