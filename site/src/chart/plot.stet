// Turns the part of a night that's in view into SVG paths, one column of the screen at a time.
import ../rules/bill { Bill }
import ../rules/night { Night }
import ../rules/span { Span }
import ../rules/trace { Trace }
import ../rules/wake { Cause }
import ./axes { Scale }
import ./palette { Palette }
import ./viewport

// Paths are drawn in a box that's one unit wide for each column, and this high.
pub const height = 1000

pub data Column { span: Span, peak: Int, mean: Int, bill: Bill }

fn Column.excess(self) -> Int { @bill.measured - @bill.sleep }

pub fn columns(night: Night, shown: Span, count: Int) -> List<Column> {
  List.filled_by(count, x => {
    span = viewport.column(shown, x, count)
    charged = bill.of(night, span)
    mean = charged.measured / max(span.length(), 1)
    Column { span, peak: peak_in(night.trace, span), mean, bill: charged }
  })
}

// Every reading is looked at, so that no spike is lost between two columns.
pub fn peak_in(trace: Trace, span: Span) -> Int {
  var peak = 0
  for reading in trace.readings[trace.position_at(span.from)..] {
    if reading.span.from >= span.to { break }
    peak = max(peak, reading.current)
  }

  peak
}

pub fn y_of(scale: Scale, current: Int) -> F64 { F64(height) * (1.0 - scale.height_of(current)) }

fn bar(x: Int, top: F64, bottom: F64) -> Text {
  "M{x} {top.to_fixed(0)}h1V{bottom.to_fixed(0)}h-1z"
}

// The average current of each column, as a line of steps.
pub fn outline(all: [Column], scale: Scale) -> Text {
  var path = ""
  for x, column in all {
    y = y_of(scale, column.mean).to_fixed(0)
    path.add(if x == 0 { "M0 {y}h1" } else { "V{y}h1" })
  }

  path
}

pub type Paint = sleep | paging | unexplained | task(hue: Int, cause: Cause)

pub data Layer { key paint: Paint, path: Text }

// Each column rises to its highest reading. Above the sleeping level, it's divided among those who
// pay for it, in proportion to what they pay.
pub fn layers(all: [Column], scale: Scale, sleeping: Int, palette: Palette) -> List<Layer> {
  var paths = Map<Paint, Text>()
  for x, column in all {
    excess = column.excess()
    top = y_of(scale, column.peak)
    base = if excess == 0 { top } else { y_of(scale, sleeping) }
    paths.get_or_insert(:sleep, "").add(bar(x, base, F64(height)))

    var bottom = base
    for (paint, charge) in bands(column.bill, palette) {
      band_top = bottom - (base - top) * F64(charge) / F64(excess)
      if bottom - band_top >= 0.5 { paths.get_or_insert(paint, "").add(bar(x, band_top, bottom)) }
      bottom = band_top
    }
  }

  paths.map((paint, path) => Layer { paint, path })
}

// From the bottom up. Work goes on top, since it's what makes the peaks.
pub fn bands(charged: Bill, palette: Palette) -> List<(Paint, Int)> {
  shares = charged.shares.map((task, share) => (palette.hue(task), share)).sorted_by(it => it.0)
  var found: List<(Paint, Int)> = [(:paging, charged.paging), (:unexplained, charged.unexplained)]
  for (hue, share) in shares { found.push((:task(hue, :tail), share.tail)) }
  for (hue, share) in shares { found.push((:task(hue, :waking), share.waking)) }
  for (hue, share) in shares { found.push((:task(hue, :work), share.work)) }
  found.filter(((_, charge)) => charge > 0)
}

// The part of each column that would go, if the phone slept through the spans that are `freed`.
pub fn savings(night: Night, freed: [Span], all: [Column], scale: Scale) -> Text {
  var saved = List.filled(all.size, 0)
  for part in freed {
    first = all.partition_point(column => column.span.to <= part.from)
    for x in first..all.partition_point(column => column.span.from < part.to) {
      saved[x] += night.excess.charge(part.within(all[x].span))
    }
  }

  var path = ""
  for x, column in all {
    if saved[x] == 0 { continue }
    (top, base) = (y_of(scale, column.peak), y_of(scale, night.levels.sleeping))
    path.add(bar(x, top, top + (base - top) * F64(saved[x]) / F64(column.excess())))
  }

  path
}
