// What was found from the trace, with fields to overrule it.
import widgets/toasts
import ../entries
import ../rules/detect
import ../rules/night { Settings }
import ../rules/span { millisecond }
import ../session

// With three places, the units of these are microamperes and milliseconds.
type Thousandths = Decimal(3)
type Setting = Thousandths where 0 <= it <= 10_000, "Give a number from 0 to 10,000."
type Shift = Thousandths where -20_000_000_000 <= it <= 20_000_000_000, "That's too far."

live run_count = session.night.activity.runs.size
live stray_count = session.night.stray_run_count()

pub view Detection() {
  live settings = session.settings

  <section class="detection panel">
    <header>
      <h2>"Detection"</h2>
      if @settings != Settings {} {
        <button class="small ghost" on.click={session.adjust(Settings {})}>"Reset"</button>
      }
    </header>
    <div class="fields">
      <Field
        label="Sleeping level, mA"
        chosen={@settings.sleeping}
        in_use={session.night.levels.sleeping}
        on.choose={session.adjust(Settings { ..@settings, sleeping: value })}
      />
      <Field
        label="Awake above, mA"
        chosen={@settings.threshold}
        in_use={session.night.levels.threshold}
        on.choose={session.adjust(Settings { ..@settings, threshold: value })}
      />
      <Field
        label="Usual radio tail, s"
        chosen={@settings.usual_tail.map(time => time / millisecond)}
        in_use={session.night.usual_tail / millisecond}
        on.choose={session.adjust(Settings { ..@settings, usual_tail: microseconds(value) })}
      />
      <Field
        label="Ignore dips up to, s"
        chosen={@settings.longest_dip.map(time => time / millisecond)}
        in_use={detect.usual_dip / millisecond}
        on.choose={session.adjust(Settings { ..@settings, longest_dip: microseconds(value) })}
      />
      <ShiftField/>
      <button on.click={session.line_up()}>"Line up the log"</button>
      <PagingField/>
    </div>
    <p class="fit">
      "Logged runs that fall in a wake-up: {(@run_count - @stray_count).with_commas()} of "
      "{@run_count.with_commas()}."
    </p>
  </section>
}

fn microseconds(milliseconds: Int?) -> Size? { (try milliseconds) * millisecond }

// The numbers are in thousandths of the label's unit. A blank field shows the value that's in use.
view Field(label: Str, chosen: Int?, in_use: Int, on.choose: Int?) {
  live typed: Setting? = Setting.of(Thousandths.units(try chosen))

  <label>
    {label}
    <input
      inputmode="decimal"
      placeholder="{Thousandths.units(in_use)} (auto)"
      value={@typed}
      on.change={on.choose(value?.units)}
    />
  </label>
}

view ShiftField() {
  live shift: Shift = Thousandths.units(session.settings.log_shift / millisecond)

  <label>
    "Shift task log by, s"
    <input
      value={@shift}
      on.change={session.adjust(Settings {
        ..session.settings,
        log_shift: value.units * millisecond,
      })}
    />
  </label>
}

// After a refusal, the field goes back to the value that's in use.
view PagingField() {
  live shown = session.settings.longest_pulse.map(length => "{length / millisecond}") else ""

  fn enter(typed: Str) {
    longest_pulse = entries.read_pulse_length(typed)
    if longest_pulse is none and not typed.is_blank() {
      toasts.show(
        "Paging up to: give a whole number from 1 to 1,000, or leave it blank.",
        kind: :error,
      )
    } else {
      session.adjust(Settings { ..session.settings, longest_pulse })
    }
  }

  <label>
    "Paging up to, ms"
    <input inputmode="numeric" placeholder="no paging" value={@shown} on.change={enter(value)}/>
  </label>
}

pub view LevelWarning() {
  if session.night.is_level_in_doubt {
    <div class="alert warning level" role="status">
      "Tasks ran throughout this log, so the sleeping level may be too high. You can type one "
      "under Detection."
    </div>
  }
}

// A log on another clock would charge the wrong tasks, so it's worth a warning. But with no
// wake-up at all, no shift could help.
pub view ClockWarning() {
  if @stray_count * 4 > @run_count and not session.night.wakes.is_empty() {
    <div class="alert warning clocks" role="status">
      <span>
        "The current shows no wake-up for {@stray_count.with_commas()} of "
        "{@run_count.with_noun("logged run", "logged runs")}. The two logs may be on different clocks."
      </span>
      <button class="small" on.click={session.line_up()}>"Line them up"</button>
    </div>
  }
}
