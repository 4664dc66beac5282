// A bill in round figures. They're rounded together, so that those on the page add up too.
import ./bill { Bill, Share }

pub type Amount = Decimal(2)

pub table Unit | symbol: Str | picocoulombs: Int {
  milli        | "mAh"       | 3_600_000_000_000
  micro        | "µAh"       | 3_600_000_000
  nano         | "nAh"       | 3_600_000
}

// The largest unit in which a charge comes to at least one.
pub fn unit_for(charge: Int) -> Unit {
  Unit.all.first_where(unit => charge >= unit.picocoulombs) else :nano
}

spec fn Unit.is_nearest(self, amount: Amount, charge: Int) -> Bool {
  -@picocoulombs <= 2 * (amount.units * @picocoulombs - charge * 100) <= @picocoulombs
}

pub fn Unit.round(self, charge: Int) -> Amount {
  require charge >= 0
  claim @is_nearest(result, charge)

  hundredth = @picocoulombs / 100
  Amount.units((charge + hundredth / 2) / hundredth)
}

pub data Line { task: Text, share: Share, amount: Amount }

pub type Statement {
  pub readonly unit: Unit,
  pub readonly measured: Amount,
  pub readonly sleep: Amount,
  pub readonly unexplained: Amount,
  pub readonly lines: List<Line>,
}
  claim @measured.units == @sleep.units + @lines.sum(line => line.amount.units) + @unexplained.units

pub fn Statement.new(bill: Bill) -> Statement {
  claim result.unit.is_nearest(result.measured, bill.measured)

  unit = unit_for(bill.measured)
  measured = unit.round(bill.measured)
  ranking = bill.ranking()
  weights = [bill.sleep, bill.unexplained] + ranking.map(((_, share)) => share.total())
  amounts = measured.split_by_weights(weights) else {
    // Nothing at all was drawn.
    return Statement { unit, measured, sleep: measured, unexplained: 0, lines: [] }
  }

  var lines = List<Line>()
  for i, amount in amounts[2..] {
    lines.push(Line { task: ranking[i].0, share: ranking[i].1, amount })
  }

  Statement { unit, measured, sleep: amounts[0], unexplained: amounts[1], lines }
}
