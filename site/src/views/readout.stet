// Says what's under the pointer.
import ../chart/plot { Column }
import ../plan
import ../rules/bill { Share }
import ../session
import ../words

const most_tasks = 6

// `fraction` is how far across the chart the column is.
pub view Readout(column: Column, fraction: F64) {
  live charged = column.bill
  live ranking = @charged.ranking()

  <div class="cursor" style.left="{100.0 * fraction}%">
    <div class="readout" class.flipped={fraction > 0.55}>
      <p class="muted">{words.time(column.span.from, session.clock, column.span.length())}</p>
      <p>
        <b>{words.current(column.mean)}</b>
        if column.peak > column.mean { " average, {words.current(column.peak)} peak" }
      </p>
      for (task, share) in @ranking[..min(@ranking.size, most_tasks)] key task {
        <p class="task-{session.palette.hue(task)}">
          <i class="swatch" class.tail={share.tail == share.total()}></i>
          "{task}: {doing(share)}"
        </p>
      }
      if @ranking.size > most_tasks { <p class="muted">"and {@ranking.size - most_tasks} more"</p> }
      if @charged.paging > 0 { <p class="paging"><i class="swatch"></i>"paging"</p> }
      if @charged.sleep == @charged.measured {
        <p class="sleep"><i class="swatch"></i>"sleeping drain"</p>
      } else if @charged.unexplained > @charged.measured / 1000 {
        // The dust that's left when a charge won't divide evenly isn't worth a line.
        <p class="unexplained"><i class="swatch"></i>"unexplained"</p>
      }
    </div>
  </div>
}

fn doing(share: Share) -> Str {
  if share.work > 0 and share.tail > 0 { return "work and radio tail" }
  if share.work > 0 { return "work" }
  if share.tail > 0 { "radio tail" } else { "waking or settling" }
}

pub view Legend() {
  <ul class="legend">
    <li class="task-0"><i class="swatch"></i>"work"</li>
    <li class="task-0"><i class="swatch tail"></i>"radio tail"</li>
    <li class="sleep"><i class="swatch"></i>"sleeping drain"</li>
    if session.has_paging { <li class="paging"><i class="swatch"></i>"paging"</li> }
    <li class="unexplained"><i class="swatch"></i>"unexplained"</li>
    <li><i class="dashes"></i>"wake-up threshold"</li>
    if plan.tried is some(trial) {
      <li><i class="swatch saved"></i>"would be saved"</li>
      if not trial.log.dropped.runs.is_empty() {
        <li><i class="swatch dropped"></i>"run dropped"</li>
      }
      if not trial.log.cut_off.runs.is_empty() {
        <li><i class="swatch cut-off"></i>"run stopped"</li>
      }
    }
    <li class="hint">"Scroll to zoom · drag to select · click a wake-up to open it"</li>
  </ul>
}
