// The numbers that are typed for a fix. A field's own reading would refuse "abc" without saying
// what's allowed.
import ./rules/fixes { OneIn, RadioTimer, Timeout }
import ./rules/span { millisecond }

type Seconds = Decimal(3)

// `mark` is the reader's decimal mark, which may be the only one on a phone's keypad.
pub fn read_one_in(typed: Str, mark: Str) -> OneIn? {
  OneIn.of(try respelled(typed, mark).to_int())
}

pub fn read_timeout(typed: Str, mark: Str) -> Timeout? { Timeout.of(try read_time(typed, mark)) }

pub fn read_radio_timer(typed: Str, mark: Str) -> RadioTimer? {
  RadioTimer.of(try read_time(typed, mark))
}

fn read_time(typed: Str, mark: Str) -> Int? {
  (try Seconds.read(respelled(typed, mark))).units.checked_mul(millisecond)
}

// Where a comma isn't the decimal mark, it may only come between thousands.
fn respelled(typed: Str, mark: Str) -> Text {
  number = typed.trim().replace(mark, ".")
  (whole, _) = number.cut('.')
  ungrouped = whole.replace(",", "")
  if ungrouped.to_int()?.with_commas() == whole { number.replace(whole, ungrouped) } else { number }
}

// A time as it would be typed, with no zeros at the end of its fraction.
pub fn seconds(time: Int) -> Text {
  var text = "{Seconds.units(time / millisecond)}"
  while text.ends_with("0") { text.truncate(text.size - 1) }
  text.strip_suffix(".") else text
}
