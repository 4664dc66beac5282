// The scales and the ticks of the two axes.
import ../rules/span { Span, day, hour, millisecond, minute, second }

const time_steps: List<Int> = [1, 2, 5, 10, 20, 50, 100, 200, 500].map(n => n * millisecond)
  + [1, 2, 5, 10, 15, 30].flat_map(n => [n * second, n * minute]).sorted()
  + [1, 2, 3, 6, 12, 24].map(n => n * hour)

// The smallest round step that puts no more than about `most` ticks in view.
pub fn time_step(shown: Span, most: Int) -> Int {
  time_steps.first_where(step => step * most >= shown.length()) else (2 * day)
}

// The ticks fall on round times of day, if the night has a clock.
pub fn time_ticks(shown: Span, clock: Int?, step: Int) -> List<Int> {
  first = shown.from + (-shown.from - (clock else 0)).floor_mod(step)
  var ticks = List<Int>()
  for time in first..=shown.to by step { ticks.push(time) }
  ticks
}

// The range of currents in view, in microamperes.
pub type Scale = logarithmic(low: Int, high: Int) | linear(high: Int)

// Both the sleeping level and the highest peak get some room.
pub fn logarithmic(sleeping: Int, peak: Int) -> Scale {
  low = max(sleeping / 2, 1)
  :logarithmic(low, max(peak + peak / 4, 10 * low))
}

pub fn linear(peak: Int) -> Scale { :linear(max(peak + peak / 10, 10)) }

// How far up the chart a current is, from 0 to 1.
pub fn Scale.height_of(self, current: Int) -> F64 {
  height = match self {
    :logarithmic(low, high) =>
      (F64(max(current, low)) / F64(low)).ln() / (F64(high) / F64(low)).ln()
    :linear(high) => F64(current) / F64(high)
  }

  min(height, 1.0)
}

pub fn Scale.ticks(self) -> List<Int> {
  decades = List.filled_by(8, power => Int(10).pow(power))
  match self {
    :logarithmic(low, high) => {
      ticks = if high > 3000 * low { decades } else { decades.flat_map(it => [it, 3 * it]) }
      ticks.filter(tick => low <= tick <= high)
    }
    :linear(high) => {
      steps = decades.flat_map(it => [it, 2 * it, 5 * it])
      step = steps.first_where(it => it * 6 >= high) else high
      List.filled_by(high / step, i => (i + 1) * step)
    }
  }
}
