// The times along the bottom of a chart.
import ../chart/axes
import ../chart/viewport
import ../rules/span { Span, minute }
import ../session
import ../words

const character_width = 7

// `width` is the chart's, in pixels.
pub view TimeLabels(shown: Span, width: Int) {
  // A close view has longer labels, which need more room.
  live spacing = if shown.length() > 20 * minute { 70 } else { 110 }
  live step = axes.time_step(shown, max(width / @spacing, 2))

  <div class="time-labels">
    for tick in axes.time_ticks(shown, session.clock, @step) {
      label = words.time(tick, session.clock, @step)
      fraction = viewport.fraction_at(shown, tick)
      if (1.0 - fraction) * F64(width) < F64((label.size + 1) * character_width) { continue }
      <span style.left="{100.0 * fraction}%">{label}</span>
    }
  </div>
}
