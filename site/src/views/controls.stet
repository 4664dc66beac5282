// The buttons above the chart, and the selection's fields.
import icons { Icon }
import widgets/toasts
import ../commands { Command }
import ../figures
import ../navigation
import ../rules/span { between }
import ../rules/timing
import ../session
import ../sources/sheet
import ../words
import ./stage { Tool }

pub view Controls(edit tool: Tool, edit is_linear: Bool) {
  <div class="controls">
    <div class="group">
      <CommandButton command={:zoom_out}><Icon name={icons.zoom_out}/></CommandButton>
      <span class="width">{words.duration(navigation.shown.length())}</span>
      <CommandButton command={:zoom_in}><Icon name={icons.zoom_in}/></CommandButton>
      <CommandButton command={:zoom_to_selection}><Icon name={icons.scan_search}/></CommandButton>
      <CommandButton command={:show_night}><Icon name={icons.move_horizontal}/></CommandButton>
    </div>
    <div class="group">
      <CommandButton command={:previous_wake_up}><Icon name={icons.chevron_left}/></CommandButton>
      <span>"Wake-up"</span>
      <CommandButton command={:next_wake_up}><Icon name={icons.chevron_right}/></CommandButton>
    </div>
    <div class="segmented" role="group" aria-label="What a drag does">
      <button class="small" aria-pressed={@tool == :select} on.click={@tool = :select}>
        "Select"
      </button>
      <button class="small" aria-pressed={@tool == :pan} on.click={@tool = :pan}>"Pan"</button>
    </div>
    <div class="segmented" role="group" aria-label="Scale">
      <button class="small" aria-pressed={not @is_linear} on.click={@is_linear = false}>
        "Log"
      </button>
      <button class="small" aria-pressed={@is_linear} on.click={@is_linear = true}>"Linear"</button>
    </div>
  </div>
}

view CommandButton(command: Command, children: view()) {
  <button
    class="ghost icon small"
    aria-label={command.label}
    data-tip={command.label}
    disabled={not commands.is_available(command)}
    on.click={commands.run(command)}
  >
    children()
  </button>
}

pub view SelectionFields() {
  <div class="selection">
    <TimeField label="From" time={figures.span.from} on.time={select_from(value)}/>
    <TimeField label="to" time={figures.span.to} on.time={select_until(value)}/>
    <span class="extent">
      if navigation.marked is some(span) { {words.duration(span.length())} } else { "whole night" }
    </span>
    if navigation.selection is not none {
      <CommandButton command={:clear_selection}><Icon name={icons.x}/></CommandButton>
    }
  </div>
}

view TimeField(label: Str, time: Int, on.time: Int) {
  fn enter(typed: Str) {
    written = sheet.clock_time(typed.trim()) else {
      toasts.show("Write a time as hours, minutes and seconds, such as 01:30:05.250.", kind: :error)
      return
    }

    on.time(match session.clock {
      some(start) => timing.on_nearest_day(written - start, session.whole.middle())
      none => written
    })
  }

  <label>
    {label}
    <input value={words.exact_time(time, session.clock)} on.change={enter(value)}/>
  </label>
}

// An end that's been passed goes back to the night's own, so that the two can be typed in either
// order.
fn select_from(time: Int) {
  select_between(time, if time < figures.span.to { figures.span.to } else { session.whole.to })
}

fn select_until(time: Int) {
  select_between(if time > figures.span.from { figures.span.from } else { 0 }, time)
}

fn select_between(from: Int, to: Int) {
  if between(from, to).overlaps(session.whole) {
    navigation.select(between(from, to))
  } else {
    toasts.show("That would leave nothing selected.", kind: :error)
  }
}
