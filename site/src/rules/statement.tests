import ./bill
import ./examples { local, ms, trace_of }
import ./night { Night }

test "three equal shares that don't round evenly still add up" {
  trace = trace_of([(9000, 0), (3600, 1000), (9000, 0)])
  night =
    Night(trace, [local("c", 9000, 12_600), local("a", 9000, 12_600), local("b", 9000, 12_600)])
  statement = Statement(bill.of(night, trace.span()))
  expect statement.unit == :milli and statement.measured == 1.00
  expect statement.lines.map(line => "{line.task} {line.amount}") == ["a 0.34", "b 0.33", "c 0.33"]
  expect statement.sleep == 0 and statement.unexplained == 0
}

test "a millisecond of sleep is given in nanoampere-hours" {
  statement = Statement(bill.of(Night(trace_of([(9000, 9)]), []), ms(0, 1)))
  expect statement.unit == :nano and statement.sleep == 2.50 and statement.measured == 2.50
}

test "a unit is the charge of its current in an hour" {
  hour = 3_600_000_000
  expect Unit.all.map(unit => unit.picocoulombs) == [1000 * hour, hour, hour / 1000]
}

test "nothing drawn is all zeros" {
  statement = Statement(bill.of(Night(trace_of([(9000, 0)]), []), ms(0, 9000)))
  expect statement.measured == 0 and statement.sleep == 0 and statement.lines.is_empty()
}

test "every figure is its own charge, rounded up or down" (charges: List<u16>) {
  exact = charges.map(charge => Int(charge))
  for i, count in round_together(exact, 100, (exact.sum() + 50) / 100) {
    expect (count * 100 - exact[i]).abs() < 100
  }
}
