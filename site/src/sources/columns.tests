// Each column here holds a number of its own, so what's read shows which column it came from.
import ./logs

// The first reading in microamperes, or none if the log is refused. The column at position `i`
// holds `i` and then `i + 60`, so any of them could pass for a time or a current.
fn reading_under(headings: [Text]) -> Int? {
  rows = [0, 60].map(added => List.filled_by(headings.size, i => "{i + added}").join(","))
  log = logs.read_current("{headings.join(",")}\n{rows.join("\n")}") catch problem {
    expect problem.message == "Line 1: name the columns, as in time_s,current_mA."
    return none
  }

  log.trace.readings[0].current
}

const channels: List<Text> = ["", "Main", "Ch A", "Channel A", "A", "A0", "Amp", "Ua", "MA", "3V3"]

const volts_and_watts: List<Text> = [
  "Voltage", "Voltage (V)", "Volts", "volt", "(V)", "mV", "uV", "millivolts", "voltageV",
  "Power", "Power (mW)", "Watts", "(W)", "[µW]", "nW", "milliwatts", "wattage",
]

test "volts and watts are never read as the current, whatever their channel is called" {
  for channel in channels {
    for quantity in volts_and_watts {
      for spaced in ["{channel} {quantity}".trim(), "{quantity} {channel}".trim()] {
        // These end in a unit of current, as "Power (mA)" does.
        if spaced.ends_with("Ua") or spaced.ends_with("MA") { continue }
        for heading in [Text(spaced), spaced.replace(" ", "_").lower_ascii()] {
          expect reading_under(["time", heading]) is none
          expect reading_under(["time", heading, "ibat"]) is none
          expect reading_under(["time", heading, "{channel} I (mA)"]) == 2000
          expect reading_under(["sample", heading, "time", "Current"]) == 3000
        }
      }
    }
  }
}

test "a heading that names the current may name its supply too" {
  in_milliamperes: List<Text> = [
    "Current (mA) at 3.8 V",
    "mA at 3.8V",
    "I_3V3_mA",
    "mA_3v3",
    "Power (mA)",
    "current_mA_main_power",
  ]
  in_amperes: List<Text> = ["Current (A) at 3.8 V", "Power rail I (A)", "3V3 (A)", "5 volt amps"]
  expect reading_under(["time", "vbat", each(in_milliamperes)]) == 2000
  expect reading_under(["time", "vbat", each(in_amperes)]) == 2_000_000
}

table Unknown | heading: Str {
  rail        | "vbat"
  sensor      | "ibat"
  letter      | "I"
  channel     | "Ch A"
  on_channel  | "channel_a_vbat"
}

test "of three or more columns, the current is never guessed" (
  first: Unknown,
  second: Unknown,
  more: List<Unknown>,
  place: u8,
) {
  var headings = ([first, second] + more).map(it => Text(it.heading))
  headings.insert(0, each("time_s", "t"))
  expect reading_under(headings) is none

  at = 1 + Int(place) % headings.size
  headings.insert(at, each("current", "ibat_mA", "Ch A (mA)"))
  expect reading_under(headings) == at * 1000
}

// A separator at the end of the line doesn't make another heading.
expect reading_under(["time_s", "ibat", ""]) == 1000
expect reading_under(["time_s", "", "ibat"]) is none
expect reading_under(["time_s", "vbat", "Ch A (A)"]) == 2_000_000
