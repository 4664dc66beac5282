// Tells a heading for current from one for something else that a meter logs.
import ./sheet { words_of }

const other_words: List<Text> = [
  "v", "mv", "uv", "power", "w", "mw", "uw", "nw", "energy", "wh", "mwh", "ah", "mah", "uah",
  "temp", "temperature",
]

// An "A" after one of these is its name.
const lettered: List<Text> = ["ch", "chan", "channel", "phone"]

// Whether a heading has a unit of current, and is about nothing else.
pub fn names_amperes(heading: Str) -> Bool {
  var previous = "", has_unit = false
  for word in words_of(heading) {
    is_letter = word == "a" and lettered.has(previous)
    if sheet.current_unit(word) is not none and not is_letter { has_unit = true }
    previous = word
  }

  has_unit and not names_other(heading)
}

// Whether a heading is for volts, watts or the like. A heading for current may mention those, as in
// "Power rail (mA)", and a channel may be called like a unit of current, as in "Ua (V)".
pub fn names_other(heading: Str) -> Bool {
  words = words_of(heading)
  if not words.any(word => is_other(word)) { return false }
  if sheet.current_unit(heading) is none { return true }

  is_rail = has_rating(heading)
  says_current = words.has("current") or words.has("i")
  ends_in_other = is_other(words[words.size - 1]) and not is_rail
  has_sure_unit = words.any(word => is_sure_unit(word)) or (is_rail and heading.contains("(A)"))
  if has_sure_unit { ends_in_other and not says_current } else { ends_in_other or not says_current }
}

// Whether a heading plainly names current or another quantity. An "A" alone may just be a label.
pub fn names_any(heading: Str) -> Bool {
  words = words_of(heading)
  words.any(word => word == "current" or is_sure_unit(word) or is_other(word))
    or heading.contains("(A)")
    or (words.has("i") and words.has("a"))
}

fn is_other(word: Str) -> Bool {
  other_words.has(word) or word.contains("volt") or word.contains("watt")
}

// "A" may be a channel, and "amp" an amplifier.
fn is_sure_unit(word: Str) -> Bool {
  sheet.current_unit(word) is not none and word != "a" and word != "amp"
}

// Whether a heading gives a supply's voltage, as in "3V3" or "at 3.8 V".
fn has_rating(heading: Str) -> Bool {
  bytes = heading.lower_ascii().replace(" v", "v").into_bytes()
  any i in 1..bytes.size {
    bytes[i - 1].is_digit() and bytes[i] == 'v' and bytes.get(i + 1) is not some('a'..='z')
  }
}
