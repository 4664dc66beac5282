// The numbers that are typed for a fix, or for paging. A field's own reading would refuse "abc"
// without saying what's allowed.
import ./rules/fixes { OneIn, RadioTimer, Timeout }
import ./rules/night { PulseLength }
import ./rules/span { millisecond }

type Seconds = Decimal(3)

pub fn read_one_in(typed: Str) -> OneIn? { OneIn.of(try whole_number(typed.trim())) }

pub fn read_timeout(typed: Str) -> Timeout? { Timeout.of(try read_time(typed.trim())) }

pub fn read_radio_timer(typed: Str) -> RadioTimer? { RadioTimer.of(try read_time(typed.trim())) }

pub fn read_pulse_length(typed: Str) -> PulseLength? {
  PulseLength.of(try (try whole_number(typed.trim())).checked_mul(millisecond))
}

// Commas may come between its thousands.
fn whole_number(text: Str) -> Int? {
  number = try text.replace(",", "").to_int()
  if not text.has(',') or number.with_commas() == text { number } else { none }
}

// A comma is the only decimal mark on some phones' keypads. But 1,500 could be either of two times.
fn read_time(text: Str) -> Int? {
  if text.has(',') and whole_number(text) is not none { return none }
  (try Seconds.read(text.replace(",", "."))).units.checked_mul(millisecond)
}

// A time as it would be typed, with no zeros at the end of its fraction.
pub fn seconds(time: Int) -> Text {
  var text = "{Seconds.units(time / millisecond)}"
  while text.ends_with("0") { text.truncate(text.size - 1) }
  text.strip_suffix(".") else text
}
