// The rows under the chart, which show when each task ran and how long its tails lasted.
import ../rules/activity { Activity }
import ../rules/belonging { longest_lag }
import ../rules/night { Night }
import ../rules/span { Span }
import ../rules/trial { Trial }
import ./palette { Palette }
import ./viewport

// These are SVG paths, in a box that's one unit high. `work` leaves out what the fixes drop or
// cut off, and the tails are as they were measured.
pub data Lane { key hue: Int, work: Text, tails: Text, dropped: Text = "", cut_off: Text = "" }

// Each task with a color of its own has a lane, and the rest share one.
pub fn of(
  night: Night,
  palette: Palette,
  shown: Span,
  columns: Int,
  tried: Frozen<Trial>? = none,
) -> List<Lane> {
  count = palette.used_hues()
  var tails = List.filled(count, List<Span>())

  // A tail runs from its run's logged end, which may be just before its wake-up.
  for wake in night.wakes_in(Span { from: shown.from, to: shown.to + longest_lag }) {
    for run in wake.runs {
      if not run.uses_radio or run.span.to >= wake.span.to { continue }
      tail = Span { from: run.span.to, to: min(run.span.to + wake.tail, wake.span.to) }
      tails[palette.hue(run.task)].push(tail)
    }
  }

  trial = tried else {
    work = marks_by_hue(night.activity, palette, shown, columns)
    return List.filled_by(count, hue => Lane {
      hue,
      work: work[hue],
      tails: marks(tails[hue], shown, columns),
    })
  }

  remaining = marks_by_hue(trial.log.remaining, palette, shown, columns)
  dropped = marks_by_hue(trial.log.dropped, palette, shown, columns)
  cut_off = marks_by_hue(trial.log.cut_off, palette, shown, columns)
  List.filled_by(count, hue => Lane {
    hue,
    work: remaining[hue],
    tails: marks(tails[hue], shown, columns),
    dropped: dropped[hue],
    cut_off: cut_off[hue],
  })
}

fn marks_by_hue(log: Activity, palette: Palette, shown: Span, columns: Int) -> List<Text> {
  var spans = List.filled(palette.used_hues(), List<Span>())
  for run in log.during(shown) { spans[palette.hue(run.task)].push(run.span) }
  spans.map(lane => marks(lane, shown, columns))
}

// A bar over the columns that the spans touch, however briefly. Bars that meet are joined.
pub fn marks(spans: [Span], shown: Span, columns: Int) -> Text {
  var is_marked = List.filled(columns + 1, false)
  for span in spans {
    if not span.overlaps(shown) { continue }
    visible = span.within(shown)
    last = viewport.column_at(shown, visible.to - 1, columns)
    for x in viewport.column_at(shown, visible.from, columns)..=last { is_marked[x] = true }
  }

  var path = ""
  for x in 0..columns {
    if not is_marked[x] { continue }
    if x == 0 or not is_marked[x - 1] { path.add("M{x} 0v1") }
    if not is_marked[x + 1] { path.add("H{x + 1}V0z") }
  }

  path
}
