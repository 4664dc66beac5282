// A bill in round figures. They're rounded together, so that those on the page add up too.
import ./bill { Bill, Share }

part proofs/statement

pub type Amount = Decimal(2)

pub table Unit | symbol: Str | picocoulombs: Int {
  milli        | "mAh"       | 3_600_000_000_000
  micro        | "µAh"       | 3_600_000_000
  nano         | "nAh"       | 3_600_000
}

// The largest unit in which a charge comes to at least one.
pub fn unit_for(charge: Int) -> Unit {
  Unit.all.first_where(unit => charge >= unit.picocoulombs) else :nano
}

spec fn Unit.is_nearest(self, amount: Amount, charge: Int) -> Bool {
  -@picocoulombs <= 2 * (amount.units * @picocoulombs - charge * 100) <= @picocoulombs
}

// It's less than 0.01 out, so a charge that needs no rounding, such as none at all, gets none.
spec fn Unit.is_near(self, amount: Amount, charge: Int) -> Bool {
  -@picocoulombs < amount.units * @picocoulombs - charge * 100 < @picocoulombs
}

pub fn Unit.round(self, charge: Int) -> Amount {
  require charge >= 0
  claim @is_nearest(result, charge)

  hundredth = @picocoulombs / 100
  Amount.units((charge + hundredth / 2) / hundredth)
}

pub data Line { task: Text, share: Share, amount: Amount }

pub type Statement {
  pub readonly unit: Unit,
  pub readonly measured: Amount,
  pub readonly sleep: Amount,
  pub readonly paging: Amount,
  pub readonly unexplained: Amount,
  pub readonly lines: List<Line>,
}
  claim @measured.units
    == @sleep.units + @lines.sum(line => line.amount.units) + @paging.units + @unexplained.units

pub fn Statement.new(bill: Bill) -> Statement {
  claim result.unit.is_nearest(result.measured, bill.measured)
  claim result.unit.is_near(result.sleep, bill.sleep)
  claim result.unit.is_near(result.paging, bill.paging)
  claim result.unit.is_near(result.unexplained, bill.unexplained)

  // Each task that was charged has one line, with its own share, and the costliest comes first.
  claim every line in result.lines {
    bill.shares.get(line.task) == line.share
      and line.share.total() > 0
      and result.unit.is_near(line.amount, line.share.total())
  }

  claim every task, share in bill.shares {
    share.total() == 0 or any line in result.lines { line.task == task }
  }

  claim every later in 0..result.lines.size {
    every earlier in 0..later { is_ranked_above(result.lines[earlier], result.lines[later]) }
  }

  unit = unit_for(bill.measured)
  measured = unit.round(bill.measured)
  ranking = bill.ranking()
  step = unit.picocoulombs / 100

  // Paging is rounded with what's unexplained and then taken out, so that it moves no other figure.
  unpaid = [bill.paging, bill.unexplained]
  charges = [bill.sleep, unpaid.sum()] + ranking.map(((_, share)) => share.total())
  counts = round_together(charges, step, measured.units)
  divided = round_together(unpaid, step, counts[1])

  var lines = List<Line>()
  for i, count in counts[2..] {
    invariant lines.size == i
    invariant every at, line in lines {
      line.task == ranking[at].0
        and line.share == ranking[at].1
        and line.amount.units == counts[at + 2]
    }

    lines.push(Line { task: ranking[i].0, share: ranking[i].1, amount: Amount.units(count) })
  }

  (paging, unexplained) = (Amount.units(divided[0]), Amount.units(divided[1]))
  Statement { unit, measured, sleep: Amount.units(counts[0]), paging, unexplained, lines }
}

spec fn is_ranked_above(line: Line, below: Line) -> Bool {
  line.task != below.task and line.share.total() >= below.share.total()
}

// Rounds each charge down to whole steps, and then rounds up those that lost the most, until they
// come to `total`. So none is a whole step out, as it could be if the total were shared out.
fn round_together(charges: [Int], step: Int, total: Int) -> List<Int> {
  proved require step > 0 and every charge in charges { charge >= 0 }
  proved require total * step - charges.sum() < step
  claim result.size == charges.size and result.sum() == total
  claim every i, charge in charges { -step < result[i] * step - charge < step }

  var counts = charges.map(charge => charge / step)
  neediest = List.filled_by(charges.size, i => i).sorted_by(i => -(charges[i] % step))
  spare = total - counts.sum()
  proof floors_and_remainders(charges, step)
  prove neediest.sum(i => charges[i] % step) == charges.sum(charge => charge % step)
  proof only_inexact_are_raised(neediest.map(i => charges[i] % step), step, spare)
  for at, i in neediest[..spare] {
    invariant counts.size == charges.size
    invariant every j, charge in charges { counts[j] == charge / step + Int(neediest[..at].has(j)) }

    counts[i] += 1
  }

  counts
}
