// What one heading names, and in which unit. Every word that a heading is known by is in this file.
import ../rules/span { hour, millisecond, minute, second }

pub type Heading { text: Text, words: List<Text> }

pub fn Heading.new(text: Str) -> Heading { Heading { text, words: words_of(text) } }

// `moment` is when something happened, as in "wall_time", and `time_spent` is how long it took, as
// in "cpu_time". A heading may name several things, as "current time" does.
pub type Meaning = time | current | task | start | end | length | radio | moment | time_spent

// Each meaning has a list of clues, with the plainest first. The rank is the position of the first
// that this heading has, so the lower the better.
pub fn Heading.rank_as(self, meaning: Meaning) -> Int? {
  clues: List<Bool> = match meaning {
    :time => [@has_any(["time", "timestamp"]), @is_in_seconds_or_less()]
    :current => [@has_any(["current"]), @is_in_amperes() and not @names_other_quantity()]
    :task => [@is_just("task"), @ends_in(["task", "name", "app", "job", "process"])]
    :start => [@is_just("start"), @has_any(["start", "begin"]), @is_just("from")]
    :end => [@is_just("end"), @has_any(["end", "stop"]), @is_just("to")]
    :length => [@is_just("duration"), @has_any(["duration", "dur", "elapsed", "length"])]
    :radio => [@is_just("radio"), @has_any(["radio", "network", "modem"])]
    :moment => [@has_any(["time"]) and not @is_about_time_spent()]
    :time_spent => [@has_any(["time"]) and @is_about_time_spent()]
  }

  clues.find(true)
}

pub fn Heading.names(self, meaning: Meaning) -> Bool { @rank_as(meaning) is not none }

pub fn Heading.plainly_names(self, meaning: Meaning) -> Bool { @rank_as(meaning) == 0 }

fn Heading.is_about_time_spent(self) -> Bool { @has_any(["cpu", "busy", "wait", "total"]) }

fn Heading.has_any(self, names: [Str]) -> Bool { @words.any(word => names.has(word)) }

fn Heading.ends_in(self, names: [Str]) -> Bool { @words.last() is some(word) and names.has(word) }

// Whether this is its only word, apart from "time" or a unit of time.
fn Heading.is_just(self, name: Str) -> Bool {
  rest = @words.filter(word => word != "time" and microseconds_in(word) is none)
  rest.size == 1 and rest[0] == name
}

// Whether it has a number of its own, as "every 100 ms" has and "t0" hasn't.
pub fn Heading.has_number(self) -> Bool {
  @text.split(' ').list().any(piece => piece.bytes.first() is some('0'..='9'))
}

// Microseconds in the unit that it names.
pub fn Heading.time_unit(self) -> F64? { @words.filter_map(word => microseconds_in(word)).last() }

// A unit alone may name the time, but "min" is likelier to be a minimum.
fn Heading.is_in_seconds_or_less(self) -> Bool {
  @time_unit() is some(unit) and unit <= F64(second)
}

table microseconds_in(word: Str) -> F64? {
  "ns" or "nsec" or "nanos" or "nanosecond" or "nanoseconds" => 0.001
  "us" or "usec" or "micros" or "microsecond" or "microseconds" => 1.0
  "ms" or "msec" or "millis" or "millisecond" or "milliseconds" => F64(millisecond)
  "s" or "sec" or "secs" or "second" or "seconds" => F64(second)
  "min" or "mins" or "minute" or "minutes"  => F64(minute)
  "h" or "hr" or "hrs" or "hour" or "hours" => F64(hour)
  else                                      => none
}

// Microamperes in the unit that it names. Beside a smaller unit, "A" is a channel's name.
pub fn Heading.current_unit(self) -> F64? {
  units = @words.filter_map(word => microamperes_in(word))
  units.last_where(unit => unit < 1e6) else units.last()
}

// Whether it has any unit of current. The A in "Ch A" isn't one.
fn Heading.is_in_amperes(self) -> Bool {
  for i, word in @words {
    is_label = word == "a" and i > 0 and lettered.has(@words[i - 1])
    if microamperes_in(word) is not none and not is_label { return true }
  }

  false
}

const lettered: List<Text> = ["ch", "chan", "channel", "phone"]

// "A" may be a channel, and "amp" an amplifier.
fn is_sure_unit(word: Str) -> Bool {
  microamperes_in(word) is not none and word != "a" and word != "amp"
}

table microamperes_in(word: Str) -> F64? {
  "na" or "nanoamp" or "nanoamps" or "nanoampere" or "nanoamperes" => 0.001
  "ua" or "microamp" or "microamps" or "microampere" or "microamperes" => 1.0
  "ma" or "milliamp" or "milliamps" or "milliampere" or "milliamperes" => 1e3
  "a" or "amp" or "amps" or "ampere" or "amperes" => 1e6
  else => none
}

// Whether it's surely for current, or for something else that a meter logs.
pub fn Heading.names_any_quantity(self) -> Bool {
  @plainly_names(:current)
    or @words.any(word => is_sure_unit(word) or is_other_quantity(word))
    or @text.contains("(A)")
    or (@has_any(["i"]) and @has_any(["a"]))
}

// Whether it's for volts, watts or the like. A heading for current may mention those, as in
// "Power rail (mA)", and a channel may be called like a unit of current, as in "Ua (V)".
pub fn Heading.names_other_quantity(self) -> Bool {
  if not @words.any(word => is_other_quantity(word)) { return false }
  if @current_unit() is none { return true }

  is_rail = @has_rating()
  says_current = @has_any(["current", "i"])
  ends_in_other = is_other_quantity(@words[@words.size - 1]) and not is_rail
  has_sure_unit = @words.any(word => is_sure_unit(word)) or (is_rail and @text.contains("(A)"))
  if has_sure_unit { ends_in_other and not says_current } else { ends_in_other or not says_current }
}

fn is_other_quantity(word: Str) -> Bool {
  other_quantities.has(word) or word.contains("volt") or word.contains("watt")
}

const other_quantities: List<Text> = [
  "v", "mv", "uv", "power", "w", "mw", "uw", "nw", "energy", "wh", "mwh", "ah", "mah", "uah",
  "temp", "temperature",
]

// Whether it gives a supply's voltage, as in "3V3" or "at 3.8 V".
fn Heading.has_rating(self) -> Bool {
  bytes = @text.lower_ascii().replace(" v", "v").into_bytes()
  any i in 1..bytes.size {
    bytes[i - 1].is_digit() and bytes[i] == 'v' and bytes.get(i + 1) is not some('a'..='z')
  }
}

// The words of a heading, so that "Time (ms)", "time_ms" and "timeMs" all have "ms".
fn words_of(heading: Str) -> List<Text> {
  spelled = heading.replace("µ", "u").replace("μ", "u")
  var words: List<Text> = [""]
  for i, byte in spelled.lower_ascii().bytes {
    if is_hump(spelled, i) and not prefixes.has(words[words.size - 1]) { words.push("") }
    if byte is 'a'..='z' { words[words.size - 1].push(byte) } else { words.push("") }
  }

  words.filter(word => not word.is_empty())
}

// These belong to the unit after them, as in "mSec" and "MilliAmps".
const prefixes: List<Text> = ["m", "u", "n", "milli", "micro", "nano"]

// Whether a capital after a small letter begins a word. One that's alone, as in "mA", doesn't.
fn is_hump(heading: [u8], at: Int) -> Bool {
  at > 0
    and heading[at - 1] is 'a'..='z'
    and heading[at] is 'A'..='Z'
    and heading.get(at + 1) is some('a'..='z' | 'A'..='Z')
}
