// The finding in a sentence, and the figures behind it.
import ../figures
import ../navigation
import ../rules/bill { Bill }
import ../rules/paging
import ../rules/removal
import ../rules/saving
import ../rules/span { Span }
import ../rules/statement { Line }
import ../session
import ../words

// The sleeping drain that's above the sleeping level, from a rise that stays under the threshold.
fn light_drain(charged: Bill, span: Span) -> Int {
  charged.sleep - session.night.levels.sleeping * span.length()
}

// Any less than a tenth may be the meter's noise.
fn has_light_drain(charged: Bill, span: Span) -> Bool {
  light_drain(charged, span) > charged.measured / 10
}

// With nothing else to report but paging, a light drain is the finding itself.
fn has_remark(charged: Bill, span: Span) -> Bool {
  has_other_finding =
    charged.sleep + charged.paging < charged.measured or session.night.is_level_in_doubt
  has_light_drain(charged, span) and has_other_finding
}

// A phone has room for the remark only when there's one. That leaves out a drag that's under way,
// so that the chart doesn't move under the finger.
live settled = navigation.selection else session.whole
live needs_room = has_remark(bill.of(session.night, @settled), @settled)

const light_drain_advice = "It counts as sleep unless you lower the threshold under Detection."

fn light_drain_finding() -> Text {
  "{portion(light_drain(figures.charged, figures.span))} is above the sleeping level."
}

pub view Summary() {
  live wakes = paging.real_wake_ups(session.night, figures.span)
  live awake = @wakes.sum(span => span.within(figures.span).length())
  live standby = saving.standby_hours(figures.capacity, figures.charged.measured, figures.span)

  <section class="summary" aria-label="Summary">
    <div class="verdict"><Finding/></div>
    <div class="remark" class.unneeded={not @needs_room}>
      if has_remark(figures.charged, figures.span) {
        <p>"{light_drain_finding()} {light_drain_advice}"</p>
      }
    </div>
    <dl class="figures">
      <div>
        <dt>"Average current"</dt>
        <dd>{words.current(figures.charged.measured / figures.span.length())}</dd>
      </div>
      <div><dt>"Sleeping level"</dt><dd>{words.current(session.night.levels.sleeping)}</dd></div>
      <div><dt>"Wake-ups"</dt><dd>{@wakes.size.with_commas()}</dd></div>
      <div>
        <dt>"Time awake"</dt>
        <dd>
          {if @awake == 0 { "none" } else { words.duration(@awake) }}
        </dd>
      </div>
      <div><dt>"Standby at this rate"</dt><dd>{words.standby(@standby)}</dd></div>
    </dl>
  </section>
}

// How much of the charge this is, in words.
fn portion(charge: Int) -> Text {
  whose = if navigation.marked is none { "night's" } else { "selection's" }
  "{words.percent(charge, figures.charged.measured)} of the {whose} charge"
}

view Finding() {
  live unexplained = figures.charged.unexplained

  if figures.rounded.lines.first() is some(line) and line.share.total() >= @unexplained {
    <Culprit line={line}/>
  } else if @unexplained > 0 {
    <p class="finding">
      "{portion(@unexplained)} is " <b class="unexplained">"unexplained"</b> "."
    </p>
    <p class="advice">"The phone was awake with no task logged."</p>
  } else if session.night.is_level_in_doubt {
    <p class="finding">"The logs can't settle the sleeping level."</p>
    <p class="advice">"Some of what's counted as sleeping drain may be a task's."</p>
  } else if has_light_drain(figures.charged, figures.span) {
    <p class="finding">{light_drain_finding()}</p>
    <p class="advice">{light_drain_advice}</p>
  } else if figures.charged.paging > 0 {
    <p class="finding">
      "{portion(figures.charged.paging)} is " <b class="paging">"paging"</b> "."
    </p>
    <p class="advice">"The rest is sleeping drain. There's nothing here to charge to a task."</p>
  } else {
    <p class="finding">"The phone drew only its sleeping current."</p>
    <p class="advice">"There's nothing here to charge to a task."</p>
  }
}

view Culprit(line: Line) {
  live used = line.share.total()
  live outlook = figures.outlook_without(Set.of([line.task]))
  live companion = removal.closest_companion(session.night, figures.span, line.task)

  <p class="finding">
    <b class="task-{session.palette.hue(line.task)}">{line.task}</b>
    " used {portion(@used)}"
    if line.share.tail > @used / 2 { ", mostly in radio tails." } else { "." }
  </p>
  <p class="advice">
    if @outlook.saved < @used.ceil_div(2) and @companion is some(other) {
      "Removing it alone saves less than half of that, since it shares its time awake with {other}."
    } else {
      "Without it, standby would go from {words.standby(@outlook.before)} to "
      "{words.standby(@outlook.after)}."
    }
  </p>
}
