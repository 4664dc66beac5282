// Standby time without the tasks that have been ticked.
import ../figures
import ../rules/saving
import ../rules/span { minute }
import ../session
import ../words

pub view WhatIf() {
  <section class="what-if panel">
    <header>
      <h2>"What if they didn't run?"</h2>
      <label>
        "Battery"
        <input
          aria-label="Battery capacity in mAh"
          inputmode="numeric"
          value={figures.capacity}
          on.change={figures.set_capacity(value)}
        />
        "mAh"
      </label>
    </header>
    if figures.removed.is_empty() {
      <p class="muted">
        "Tick tasks above to remove them together. Those that share their wake-ups save little "
        "apart, and can save far more as a group."
      </p>
    } else {
      <Estimate/>
    }
    if figures.span.length() < 10 * minute {
      <p class="caution">
        "Standby assumes that the phone repeats this {words.duration(figures.span.length())} "
        "until it's flat. A longer stretch gives a fairer estimate."
      </p>
    }
  </section>
}

view Estimate() {
  live outlook = figures.outlook_without(figures.removed)
  live avoided = saving.avoided_count(session.night, figures.span, figures.removed)
  live still_needed = saving.still_needed_count(session.night, figures.span, figures.removed)
  live kept = figures.charged.measured - @outlook.saved

  <div class="estimate" role="status">
    <p class="change">
      "{words.standby(@outlook.before)} → {words.standby(@outlook.after)} "
      <span class="gain" class.nothing={@outlook.saved == 0}>
        {words.gain(@outlook.hours_gained())}
      </span>
    </p>
    <div class="sum-bar" aria-hidden="true">
      <span
        class="awake"
        style.width="{100.0 * F64(@kept) / F64(max(figures.charged.measured, 1))}%"
      ></span>
      <span class="gained"></span>
    </div>
    <p>
      "Removing {words.list(figures.removed.keys())} saves {words.charge(@outlook.saved)} and "
      if @avoided == 0 {
        "avoids no wake-ups."
      } else {
        "avoids {@avoided.with_noun("wake-up", "wake-ups")}."
      }
      if @still_needed > 0 {
        " Other tasks still need {@still_needed.with_noun("shared wake-up", "shared wake-ups")}."
      }
    </p>
  </div>
  <button class="small" on.click={figures.put_back()}>"Put them back"</button>
}
