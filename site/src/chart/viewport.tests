import ../rules/span { hour, second }

const night = Span { from: 0, to: 8 * hour }

test "zooming keeps the time under the pointer where it is" {
  expect moved(night, night, 0.25, 0.25, 2.0) == between(hour, 5 * hour)
}

test "dragging moves the view with the pointer, until it meets an end" {
  shown = between(hour, 5 * hour)
  expect moved(shown, night, 0.5, 0.25, 1.0) == between(2 * hour, 6 * hour)
  expect moved(shown, night, 0.0, 1.0, 1.0) == between(0, 4 * hour)
}

test "zooming stops at five milliseconds without drifting, and at the whole night" {
  close = moved(night, night, 0.5, 0.5, 1e12)
  expect close.length() == 5 * millisecond and moved(close, night, 0.9, 0.9, 2.0) == close
  expect moved(close, night, 0.5, 0.5, 0.0) == night
}

test "a flight begins and ends in the right places, and stays in the night" (percent: u8) {
  (start, end) = (between(0, 10 * second), between(8 * hour - second, 8 * hour))
  expect in_flight(start, end, 0.0) == start and in_flight(start, end, 1.0) == end
  partway = in_flight(start, end, F64(percent) / 255.0)
  expect partway.within(night) == partway and partway.length() >= second
}

test "a time is in the column that it's said to be in" (offset: u8, extra: u8) {
  (shown, columns) = (between(1000, 1256), Int(extra) + 1)
  expect column(shown, column_at(shown, 1000 + offset, columns), columns).has(1000 + offset)
}
