// How quantities are written on the page.
import ./rules/span { day, hour, millisecond, minute, second }
import ./rules/statement { Amount, unit_for }

// A number to three figures or so, with no zeros at the end of its fraction.
fn figures(number: F64) -> Text {
  if number.abs() >= 99.95 { return (number.round().to_int() else 0).with_commas() }
  fixed = number.to_fixed(if number.abs() >= 9.995 { 1 } else { 2 })
  shorter = fixed.strip_suffix("0") else return fixed
  shorter.strip_suffix(".0") else shorter.strip_suffix(".") else shorter
}

pub fn duration(length: Int) -> Text {
  if length < millisecond { return "{length} µs" }
  if length < second { return "{figures(F64(length) / F64(millisecond))} ms" }
  if length < minute { return "{figures(F64(length) / F64(second))} s" }
  seconds = (length + second / 2) / second
  if seconds < 3600 { return two_parts(seconds, "min", "s") }
  two_parts((length + minute / 2) / minute, "h", "min")
}

fn two_parts(count: Int, large: Str, small: Str) -> Text {
  if count % 60 == 0 { "{count / 60} {large}" } else { "{count / 60} {large} {count % 60} {small}" }
}

pub fn current(microamperes: Int) -> Text {
  if microamperes < 1000 { return "{microamperes} µA" }
  if microamperes < 1_000_000 { return "{figures(F64(microamperes) / 1e3)} mA" }
  "{figures(F64(microamperes) / 1e6)} A"
}

pub fn charge(picocoulombs: Int) -> Text {
  unit = unit_for(picocoulombs)
  "{figures(F64(picocoulombs) / F64(unit.picocoulombs))} {unit.symbol}"
}

pub fn amount(figure: Amount) -> Text {
  "{(figure.units / 100).with_commas()}.{(figure.units % 100).zero_pad(2)}"
}

pub fn hours(count: F64) -> Text { "{figures(count)} h" }

pub fn standby(count: F64?) -> Text { hours(count else return "no limit") }

pub fn gain(count: F64?) -> Text { "+{hours(count else return "no limit")}" }

pub fn percent(part: Int, whole: Int) -> Text {
  "{(if whole == 0 { 0.0 } else { 100.0 * F64(part) / F64(whole) }).to_fixed(0)}%"
}

// A time in a night, with enough digits to tell it from one that's `precision` later. It's the time
// of day if the night has a clock, and otherwise the time since the first reading.
pub fn time(at: Int, clock: Int?, precision: Int) -> Text {
  shown = if clock is some(start) { (start + at).floor_mod(day) } else { at }
  minutes = "{(shown / hour).zero_pad(2)}:{(shown / minute % 60).zero_pad(2)}"
  if precision >= minute { return minutes }
  seconds = "{minutes}:{(shown / second % 60).zero_pad(2)}"
  if precision >= second { return seconds }
  fraction = (shown % second).zero_pad(6)
  "{seconds}.{fraction.first_bytes(if precision >= millisecond { 3 } else { 6 })}"
}

// A time to the millisecond, or to the microsecond if it needs that.
pub fn exact_time(at: Int, clock: Int?) -> Text {
  time(at, clock, if (at + (clock else 0)) % millisecond == 0 { millisecond } else { 1 })
}

pub fn list(names: [Text]) -> Text {
  if names.size > 4 { return "{names.size} tasks" }
  last = names.last() else return ""
  if names.size == 1 { last } else { "{names[..names.size - 1].join(", ")} and {last}" }
}
