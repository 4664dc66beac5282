// The surface that the charts are drawn on. It takes the pointer, and shows the selection.
import extra/gestures { Motion }
import ../chart/viewport
import ../navigation
import ../rules/paging
import ../rules/span { Span, between, millisecond }
import ../session

// How far a click may miss a wake-up, in pixels.
const reach = 6.0

// What a plain drag does.
pub type Tool = select | pan

pub view Stage(tool: Tool, readout: view(F64), children: view()) {
  var pointers = gestures.Pointers.new()
  var drag: Drag? = none

  // How far across the chart the pointer is resting.
  var hover: F64? = none

  fn press(event: PointerEvent) {
    if event.button == 2 { return }
    @pointers.press(event)

    // A second finger turns a selection into a pinch.
    navigation.sweep_over(none)
    pans = tool == :pan or event.shift or event.button == 1 or @pointers.count() > 1
    @drag = if pans { Drag.panning } else { Drag.selecting(millisecond_at(event)) }
  }

  fn move(event: PointerEvent) {
    @hover = event.x / event.width
    motion = @pointers.move(event) else return
    match @drag else return {
      :panning => follow(motion, event.width)
      :selecting(anchor) => navigation.sweep_over(between(anchor, millisecond_at(event)))
    }
  }

  fn lift(event: PointerEvent) {
    is_click = @pointers.lift(event)
    if is_click and @drag is not none { choose(event) } else { navigation.keep_sweep() }
    if @pointers.count() == 0 { @drag = none }
  }

  fn abandon() {
    navigation.sweep_over(none)
    @drag = none
  }

  <div
    id="stage"
    class="stage tool-{tool.name}"
    tabindex="-1"
    on.pointerdown={press(event)}
    on.pointermove={move(event)}
    on.pointerleave={@hover = none}
    on.pointerup={lift(event)}
    on.pointercancel={
      @pointers.cancel(event)
      abandon()
    }
    on.keydown.escape={
      if @drag is not none { event.stop_propagation() }
      abandon()
    }
    on.wheel.prevent={turn_wheel(event)}
  >
    children()
    if navigation.marked is some(span) { <Marker span={span}/> }
    if @drag is none and @hover is some(fraction) { readout(fraction) }
  </div>
}

type Drag = selecting(anchor: Int) | panning

fn time_at(x: F64, width: F64) -> Int { viewport.time_at(navigation.shown, x / width) }

// A drag stops at the edges of the chart, so that it selects only what can be seen.
fn millisecond_at(event: PointerEvent) -> Int {
  time = time_at(event.x.clamp(0.0, event.width), event.width)
  if time >= session.whole.to { time } else { (time + millisecond / 2) / millisecond * millisecond }
}

fn follow(motion: Motion, width: F64) {
  navigation.follow((motion.x - motion.dx) / width, motion.x / width, motion.scale)
}

// A wheel zooms, and a sideways swipe on a trackpad pans.
fn turn_wheel(event: PointerEvent) {
  is_sideways = event.dx.abs() > event.dy.abs()
  follow(gestures.wheel(event, always_zooms: not is_sideways), event.width)
}

// A click opens the nearest wake-up, or clears the selection if there's none nearby. From far
// off a paging pulse is nearly always the nearest, so any real wake-up in reach comes first.
fn choose(event: PointerEvent) {
  time = time_at(event.x, event.width)
  nearby = between(time_at(event.x - reach, event.width), time_at(event.x + reach, event.width))
  real = paging.real_wake_ups(session.night, nearby)
  spans = if real.is_empty() { session.night.wakes_in(nearby).map(wake => wake.span) } else { real }
  match spans.min_by(span => (span.nearest(time) - time).abs()) {
    some(span) => navigation.inspect(span)
    none => navigation.select(none)
  }
}

// Dims whatever is outside the selection.
view Marker(span: Span) {
  live left = 100.0 * viewport.fraction_at(navigation.shown, span.from).clamp(-0.1, 1.1)
  live right = 100.0 * viewport.fraction_at(navigation.shown, span.to).clamp(-0.1, 1.1)

  <div class="marker" style.left="{@left}%" style.width="{@right - @left}%"></div>
}
