// Standby time with the fixes that are in force.
import ../figures
import ../plan
import ../rules/span { minute }
import ../rules/trial { Trial }
import ../words
import ./fix_list { FixList }

pub view WhatIf() {
  <section class="what-if panel">
    <header>
      <h2>
        if plan.in_force.has_settings() {
          "What if it were fixed?"
        } else {
          "What if they didn't run?"
        }
      </h2>
      <label>
        "Battery"
        <input
          aria-label="Battery capacity in mAh"
          inputmode="numeric"
          value={figures.capacity}
          on.change={figures.set_capacity(value)}
        />
        "mAh"
      </label>
    </header>
    if plan.tried is some(trial) {
      <Estimate trial={trial}/>
    } else {
      <p class="muted">
        "Tick tasks above to remove them together. Those that share their wake-ups save little "
        "apart, and can save far more as a group."
      </p>
    }
    if figures.span.length() < 10 * minute {
      <p class="caution">
        "Standby assumes that the phone repeats this {words.duration(figures.span.length())} "
        "until it's flat. A longer stretch gives a fairer estimate."
      </p>
    }
    <FixList/>
    if plan.tried is not none {
      <button class="small" on.click={plan.put_back()}>"Put them back"</button>
    }
  </section>
}

view Estimate(trial: Frozen<Trial>) {
  live outlook = trial.outlook(figures.span, figures.capacity)
  live avoided = trial.avoided_count(figures.span)
  live still_needed = trial.still_needed_count(figures.span)
  live kept = figures.charged.measured - @outlook.saved
  live is_ticks_alone = not plan.in_force.has_settings()

  <div class="estimate" role="status">
    <p class="change">
      "{words.standby(@outlook.before)} → {words.standby(@outlook.after)} "
      <span class="gain" class.nothing={@outlook.saved == 0}>
        {words.gain(@outlook.hours_gained())}
      </span>
    </p>
    <div class="sum-bar" aria-hidden="true">
      <span
        class="awake"
        style.width="{100.0 * F64(@kept) / F64(max(figures.charged.measured, 1))}%"
      ></span>
      <span class="gained"></span>
    </div>
    <p>
      if @is_ticks_alone { "Removing {words.list(plan.in_force.removed.keys())}" } else { "That" }
      " saves {words.charge(@outlook.saved)} and "
      if @avoided == 0 {
        "avoids no wake-ups."
      } else {
        "avoids {@avoided.with_noun("wake-up", "wake-ups")}."
      }
      if @still_needed > 0 and @is_ticks_alone {
        " Other tasks still need {@still_needed.with_noun("shared wake-up", "shared wake-ups")}."
      } else if @still_needed > 0 {
        " {@still_needed.with_noun("shared wake-up is", "shared wake-ups are")} still needed."
      }
    </p>
  </div>
  if not @is_ticks_alone {
    <p class="assumption muted">"Remaining runs are assumed to cost what they did."</p>
  }
}
