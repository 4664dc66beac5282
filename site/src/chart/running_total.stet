// The charge used so far, through the whole night, as bands stacked by who used it.
import ../rules/bill
import ../rules/night { Night }
import ./palette { Palette }
import ./plot { Layer, Paint, height }
import ./viewport

pub fn layers(night: Night, palette: Palette, steps: Int) -> List<Layer> {
  whole = night.trace.span()
  measured = max(night.trace.charge(whole), 1)
  used = used_in_each_step(night, palette, steps)

  var floor = List.filled(steps + 1, 0), found = List<Layer>()
  for paint in stacking_order(palette) {
    amounts = used.get(paint) else continue
    var ceiling = copy floor, so_far = 0
    for x, amount in amounts {
      so_far += amount
      ceiling[x + 1] += so_far
    }

    corners = points(ceiling, measured) + points(floor, measured).reversed()
    found.push(Layer { paint, path: "M{corners.join("L")}z" })
    floor = ceiling
  }

  found
}

fn used_in_each_step(night: Night, palette: Palette, steps: Int) -> Map<Paint, List<Int>> {
  var used = Map<Paint, List<Int>>()
  for x in 0..steps {
    charged = bill.of(night, viewport.column(night.trace.span(), x, steps))
    for (paint, charge) in [(Paint.sleep, charged.sleep)] + plot.bands(charged, palette) {
      if not used.has(paint) { used[paint] = List.filled(steps, 0) }
      used.get_or_insert(paint, [])[x] += charge
    }
  }

  used
}

fn stacking_order(palette: Palette) -> List<Paint> {
  var order: List<Paint> = [:sleep, :paging, :unexplained]
  for hue in reverse 0..palette.used_hues() {
    order.extend([:task(hue, :tail), :task(hue, :waking), :task(hue, :work)])
  }

  order
}

fn points(totals: [Int], measured: Int) -> List<Text> {
  List.filled_by(totals.size, x => {
    "{x} {(F64(height) * (1.0 - F64(totals[x]) / F64(measured))).to_fixed(0)}"
  })
}
