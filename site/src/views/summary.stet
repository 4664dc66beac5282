// The finding in a sentence, and the figures behind it.
import ../figures
import ../rules/saving
import ../session
import ../words

pub view Summary() {
  live wakes = session.night.wakes_in(figures.span)
  live awake = @wakes.sum(wake => wake.span.within(figures.span).length())
  live standby = saving.standby_hours(figures.capacity, figures.charged.measured, figures.span)

  <section class="summary" aria-label="Summary">
    <p class="finding"><Finding/></p>
    <dl class="figures">
      <div>
        <dt>"Average current"</dt>
        <dd>{words.current(figures.charged.measured / figures.span.length())}</dd>
      </div>
      <div><dt>"Sleeping level"</dt><dd>{words.current(session.night.levels.sleeping)}</dd></div>
      <div><dt>"Wake-ups"</dt><dd>{@wakes.size.with_commas()}</dd></div>
      <div>
        <dt>"Time awake"</dt>
        <dd>
          {if @awake == 0 { "none" } else { words.duration(@awake) }}
        </dd>
      </div>
      <div><dt>"Standby at this rate"</dt><dd>{words.standby(@standby)}</dd></div>
    </dl>
  </section>
}

view Finding() {
  live measured = figures.charged.measured
  live unexplained = figures.charged.unexplained
  live first = figures.rounded.lines.first()

  if @first is some(line) and line.share.total() >= @unexplained {
    used = line.share.total()
    <b class="task-{session.palette.hue(line.task)}">{line.task}</b>
    " used {words.percent(used, @measured)} of the charge"
    if line.share.tail * 2 > used { ", mostly by leaving the radio on." } else { "." }
  } else if @unexplained > 0 {
    "{words.percent(@unexplained, @measured)} of the charge is "
    <b class="unexplained">"unexplained"</b>
    ": the phone was awake with no task logged."
  } else {
    "The phone drew only its sleeping current."
  }
}
