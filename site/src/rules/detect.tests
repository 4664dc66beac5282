import ./examples { ms, trace_of }

test "a short dip doesn't end a wake-up, and a long one does" {
  trace = trace_of([(10, 90), (500, 4), (10, 90), (501, 8), (10, 9)])
  expect wake_ups(trace, 8000, 500 * millisecond) == [ms(0, 520), ms(1021, 1031)]
}

test "a moment is awake if it's high, or in a short dip" (is_high: List<Bool>, dip: u8) {
  longest_dip = Int(dip % 4)
  trace = trace_of(is_high.map(high => (1, if high { 90 } else { 4 })))
  found = wake_ups(trace, 8000, longest_dip * millisecond)
  for at in 0..is_high.size {
    before = is_high[..at + 1].reversed().find(true)
    after = is_high[at..].find(true)
    is_awake = before is some(back) and after is some(on) and back + on - 1 <= longest_dip
    expect found.count(span => span.has(at * millisecond)) == if is_awake { 1 } else { 0 }
  }
}
