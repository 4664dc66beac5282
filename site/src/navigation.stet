// What's in view, and what's selected.
import ./chart/viewport
import ./rules/paging
import ./rules/span { Span }
import ./session

const flight_milliseconds = 450.0

// None stands for the whole night.
var destination: Span? = none
pub var selection: Span? = none

// These are only set during a flight or a drag, so dropping one leaves things as they should be.
var partway: Span? = none
var sweep: Span? = none

live resting = @destination else session.whole
pub live shown = @partway else @resting
pub live is_zoomed = @resting != session.whole
pub live marked = if @sweep is none { @selection } else { @sweep }

pub fn reset() {
  jump_to(session.whole)
  @destination = none
  select(none)
}

pub fn jump_to(span: Span) {
  fly.stop()
  @partway = none
  @destination = span
}

pub fn fly_to(span: Span) {
  start = @shown
  jump_to(span)
  if start != span and not Window.matches_media("(prefers-reduced-motion: reduce)") {
    fly(start, span)
  }
}

action fly(start: Span, end: Span) {
  restart if running

  @partway = start
  began = await Window.next_frame()
  loop {
    progress = (await Window.next_frame() - began) / flight_milliseconds
    if progress >= 1.0 { break }
    @partway = viewport.in_flight(start, end, progress * progress * (3.0 - 2.0 * progress))
  }

  @partway = none
}

// Follows a gesture. `from` and `to` are fractions of the view's width.
pub fn follow(from: F64, to: F64, scale: F64) {
  jump_to(viewport.moved(@shown, session.whole, from, to, scale))
}

pub fn zoom(scale: F64) {
  fly_to(viewport.moved(@resting, session.whole, 0.5, 0.5, scale))
}

pub fn pan(widths: F64) {
  fly_to(viewport.moved(@resting, session.whole, widths, 0.0, 1.0))
}

pub fn zoom_to_selection() {
  fly_to(viewport.framing(@selection else return, session.whole))
}

pub fn select(span: Span?) {
  @sweep = none
  @selection = inside_night(span)
}

pub fn select_view() { select(@resting) }

pub fn sweep_over(span: Span?) { @sweep = inside_night(span) }

pub fn keep_sweep() { select(@sweep else return) }

// A selection is never empty, since there would be no rate of drain to go by.
fn inside_night(span: Span?) -> Span? {
  inside = (try span).within(session.whole)
  if inside.length() > 0 { inside } else { none }
}

pub fn inspect(wake_up: Span) {
  select(wake_up)
  zoom_to_selection()
}

// Stepping goes on from the selection if that's in view, and otherwise from the view's own edge.
live anchor = if @selection is some(span) and span.overlaps(@resting) { @selection } else { none }

live stops = paging.real_wake_ups(session.night, session.whole)

pub live next_wake_up = {
  earliest = @anchor.map(span => span.from + 1) else @resting.from
  @stops.first_where(span => span.from >= earliest)
}

pub live previous_wake_up = {
  latest = @anchor?.from else @resting.to
  @stops.last_where(span => span.from < latest)
}
