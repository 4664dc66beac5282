import ./bill
import ./examples { local, ms, trace_of }
import ./night { Night, Settings }
import ./span { millisecond }

test "three equal shares that don't round evenly still add up" {
  trace = trace_of([(9000, 0), (3600, 1000), (9000, 0)])
  night =
    Night(trace, [local("c", 9000, 12_600), local("a", 9000, 12_600), local("b", 9000, 12_600)])
  statement = Statement(bill.of(night, trace.span()))
  expect statement.unit == :milli and statement.measured == 1.00
  expect statement.lines.map(line => "{line.task} {line.amount}") == ["a 0.34", "b 0.33", "c 0.33"]
  expect statement.sleep == 0 and statement.unexplained == 0
}

test "a millisecond of sleep is given in nanoampere-hours" {
  statement = Statement(bill.of(Night(trace_of([(9000, 9)]), []), ms(0, 1)))
  expect statement.unit == :nano and statement.sleep == 2.50 and statement.measured == 2.50
}

test "a unit is the charge of its current in an hour" {
  hour = 3_600_000_000
  expect Unit.all.map(unit => unit.picocoulombs) == [1000 * hour, hour, hour / 1000]
}

test "nothing drawn is all zeros" {
  statement = Statement(bill.of(Night(trace_of([(9000, 0)]), []), ms(0, 9000)))
  expect statement.measured == 0 and statement.sleep == 0 and statement.lines.is_empty()
}

test "every figure is its own charge, rounded up or down" (charges: List<u16>) {
  exact = charges.map(charge => Int(charge))
  for i, count in round_together(exact, 100, (exact.sum() + 50) / 100) {
    expect (count * 100 - exact[i]).abs() < 100
  }
}

// The phone wakes for a pulse, for a task that's as brief, and for something longer that isn't
// logged. Each draws an odd amount, so that all the figures need rounding.
test "paging moves no figure but the unexplained one, even by rounding" (
  rises: (u8, u8, u8),
  last_sleep: u8,
) {
  awake = [(31, rises.0), (31, rises.1), (77, rises.2)]
  steps = awake.flat_map(((length, rise)) => [(1000, 4), (length, 9 + Int(rise))])
  trace = trace_of(steps + [(1 + Int(last_sleep), 4)])
  runs = [local("a", 2031, 2062)]
  blank = Statement(bill.of(Night(trace, runs), trace.span()))
  settings = Settings { longest_pulse: 50 * millisecond }
  paged = Statement(bill.of(Night(trace, runs, settings: settings), trace.span()))
  expect paged.measured == blank.measured and paged.sleep == blank.sleep
  expect paged.lines == blank.lines and paged.lines.size == 1
  expect blank.paging == 0 and paged.paging > 0
  expect paged.paging + paged.unexplained == blank.unexplained
}
