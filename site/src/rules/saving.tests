import ./span { between }

type Microamperes = Int where 1 <= it <= 10_000_000
type Microseconds = Int where 1 <= it <= 604_800_000_000

test "a steady current empties the battery in its standby time" (
  capacity: Capacity,
  steady: Microamperes,
  length: Microseconds,
) {
  hours = standby_hours(capacity, steady * length, between(0, length)) else panic("it's drawn on")
  expect (hours * F64(steady) / 1000.0 - F64(capacity)).abs() <= 1e-6
}
