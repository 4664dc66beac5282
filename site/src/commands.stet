// What the chart's buttons and keys do. One table feeds both, so they can't disagree.
import widgets/shortcuts
import ./navigation
import ./session

pub table Command   | label: Str              | keys: Str {
  zoom_in           | "Zoom in"               | "plus"
  zoom_out          | "Zoom out"              | "-"
  show_night        | "Show the whole night"  | "0"
  zoom_to_selection | "Zoom to the selection" | "z"
  earlier           | "Pan earlier"           | "left"
  later             | "Pan later"             | "right"
  previous_wake_up  | "Previous wake-up"      | "p"
  next_wake_up      | "Next wake-up"          | "n"
  select_view       | "Select what's in view" | "s"
  clear_selection   | "Clear the selection"   | "escape"
}

pub const keyed = Command.all.map(id => shortcuts.Command { id, label: id.label, keys: id.keys })

// On many keyboards + needs Shift, so that key zooms in with or without it.
pub const aliases =
  ["=", "shift+plus"].map(keys => shortcuts.Command { id: Command.zoom_in, label: "Zoom in", keys })

pub fn is_available(command: Command) -> Bool {
  match command {
    :zoom_in | :select_view => true
    :zoom_out | :show_night | :earlier | :later => navigation.is_zoomed
    :zoom_to_selection | :clear_selection => navigation.selection is not none
    :previous_wake_up => navigation.previous_wake_up is not none
    :next_wake_up => navigation.next_wake_up is not none
  }
}

pub fn run(command: Command) {
  match command {
    :zoom_in => navigation.zoom(3.0)
    :zoom_out => navigation.zoom(1.0 / 3.0)
    :show_night => navigation.fly_to(session.whole)
    :zoom_to_selection => navigation.zoom_to_selection()
    :earlier => navigation.pan(-0.25)
    :later => navigation.pan(0.25)
    :previous_wake_up => navigation.inspect(navigation.previous_wake_up else return)
    :next_wake_up => navigation.inspect(navigation.next_wake_up else return)
    :select_view => navigation.select_view()
    :clear_selection => navigation.select(none)
  }
}
