// The whole night's running total, with a frame round the part that's in view.
import ../chart/plot
import ../chart/running_total
import ../chart/viewport
import ../navigation
import ../session
import ../words
import ./layers { Layers }

const steps = 240

pub view Overview() {
  var is_scrubbing = false
  live layers = running_total.layers(session.night, session.palette, steps)
  live left = 100.0 * viewport.fraction_at(session.whole, navigation.shown.from)
  live right = 100.0 * viewport.fraction_at(session.whole, navigation.shown.to)

  <p class="overview-label">
    <b>{words.charge(session.night.trace.charge(session.whole))}</b>
    "used in {words.duration(session.whole.length())}"
  </p>
  <div
    class="overview"
    on.pointerdown={
      @is_scrubbing = event.button == 0
      if @is_scrubbing { look_at(event) }
    }
    on.pointermove={if @is_scrubbing { look_at(event) }}
    on.pointerup={@is_scrubbing = false}
    on.pointercancel={@is_scrubbing = false}
  >
    <svg
      viewBox="0 0 {steps} {plot.height}"
      preserveAspectRatio="none"
      role="img"
      aria-label="The charge used so far, through the whole night"
    >
      <Layers layers={@layers}/>
    </svg>
    if navigation.shown != session.whole {
      <div class="marker" style.left="{@left}%" style.width="{@right - @left}%"></div>
    }
  </div>
}

// A view of the whole night has nowhere to move to, so a press zooms it in as well.
fn look_at(event: PointerEvent) {
  length = if navigation.is_zoomed { navigation.shown.length() } else { session.whole.length() / 8 }
  time = viewport.time_at(session.whole, event.x / event.width)
  navigation.jump_to(viewport.centered(time, length, session.whole))
}
