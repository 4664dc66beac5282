// A bill in round figures. They're rounded together, so that those on the page add up too.
import ./bill { Bill, Share }

pub type Amount = Decimal(2)

pub table Unit | symbol: Str | picocoulombs: Int {
  milli        | "mAh"       | 3_600_000_000_000
  micro        | "µAh"       | 3_600_000_000
  nano         | "nAh"       | 3_600_000
}

// The largest unit in which a charge comes to at least one.
pub fn unit_for(charge: Int) -> Unit {
  Unit.all.first_where(unit => charge >= unit.picocoulombs) else :nano
}

spec fn Unit.is_nearest(self, amount: Amount, charge: Int) -> Bool {
  -@picocoulombs <= 2 * (amount.units * @picocoulombs - charge * 100) <= @picocoulombs
}

pub fn Unit.round(self, charge: Int) -> Amount {
  require charge >= 0
  claim @is_nearest(result, charge)

  hundredth = @picocoulombs / 100
  Amount.units((charge + hundredth / 2) / hundredth)
}

pub data Line { task: Text, share: Share, amount: Amount }

pub type Statement {
  pub readonly unit: Unit,
  pub readonly measured: Amount,
  pub readonly sleep: Amount,
  pub readonly unexplained: Amount,
  pub readonly lines: List<Line>,
}
  claim @measured.units == @sleep.units + @lines.sum(line => line.amount.units) + @unexplained.units

pub fn Statement.new(bill: Bill) -> Statement {
  claim result.unit.is_nearest(result.measured, bill.measured)

  unit = unit_for(bill.measured)
  measured = unit.round(bill.measured)
  ranking = bill.ranking()
  charges = [bill.sleep, bill.unexplained] + ranking.map(((_, share)) => share.total())
  counts = round_together(charges, unit.picocoulombs / 100, measured.units)

  var lines = List<Line>()
  for i, count in counts[2..] {
    lines.push(Line { task: ranking[i].0, share: ranking[i].1, amount: Amount.units(count) })
  }

  (sleep, unexplained) = (Amount.units(counts[0]), Amount.units(counts[1]))
  Statement { unit, measured, sleep, unexplained, lines }
}

// Rounds each charge down to whole steps, and then rounds up those that lost the most, until they
// come to `total`. So none is a whole step out, as it could be if the total were shared out.
fn round_together(charges: [Int], step: Int, total: Int) -> List<Int> {
  claim result.size == charges.size and result.sum() == total

  var counts = charges.map(charge => charge / step)
  neediest = List.filled_by(charges.size, i => i).sorted_by(i => -(charges[i] % step))
  spare = total - counts.sum()
  for i in neediest[..spare] { counts[i] += 1 }

  counts
}
