// The fixes that are in force, and the fields to set them.
import icons { Icon }
import widgets/toasts
import ../entries
import ../figures
import ../plan
import ../rules/activity { Run }
import ../rules/fixes
import ../session
import ../words

table Setting | prompt: Str               | range: Str {
  one_in      | "Keep 1 run in"           | "a whole number from 1 to 1,000,000"
  timeout     | "Stop runs after"         | "0.001 to 604800 s (a week), to the millisecond"
  radio_timer | "Release the radio after" | "0 to 604800 s (a week), to the millisecond"
}

pub view FixList() {
  var chosen = ""
  live with_rows = figures.rounded.lines.map(line => line.task)

  // The task whose fields show even if they're blank. Until one is chosen, it's the costliest.
  live offered: Text = if @with_rows.has(@chosen) { @chosen } else { @with_rows.first() else "" }

  // The palette's order doesn't follow the selection, so the list keeps still during a drag.
  live listed = session.palette.tasks.filter(
    task => task == @offered
      or plan.in_force.removed.has(task)
      or plan.in_force.has_setting_for(task)
  )

  if not @with_rows.is_empty() {
    <label class="task-choice">
      "Task to fix"
      <select aria-label="Task to fix" value={@offered} on.change={@chosen = value}>
        for task in @with_rows { <option value={task}>{task}</option> }
      </select>
    </label>
  }
  <ul class="fixes" aria-label="Fixes">
    for task in @listed {
      <TaskFixes task={task} is_offered={task == @offered} on.edit={@chosen = task}/>
    }
    <li>
      <div class="whose"><b>"The whole phone"</b></div>
      <Field
        setting={:radio_timer}
        name="Release the radio after T s"
        in_use={plan.in_force.release_after}
        on.choose={plan.release_after(value)}
      />
    </li>
  </ul>
}

view TaskFixes(task: Str, is_offered: Bool, on.edit) {
  <li class="task-{session.palette.hue(task)}">
    <div class="whose">
      <b>{task}</b>
      if plan.in_force.removed.has(task) {
        <span class="badge">"removed"</span>
        <ClearButton label="Put {task} back" on.clear={plan.toggle(task)}/>
      }
    </div>
    if is_offered or plan.in_force.has_setting_for(task) {
      <Field
        setting={:one_in}
        name="Keep 1 run in N, for {task}"
        in_use={plan.in_force.keep_one_in.get(task)}
        on.choose={
          on.edit()
          plan.keep_one_in(task, value)
        }
      />
      <Field
        setting={:timeout}
        name="Stop runs after T s, for {task}"
        in_use={plan.in_force.stop_after.get(task)}
        on.choose={
          on.edit()
          plan.stop_after(task, value)
        }
      />
    }
    if plan.in_force.removed.has(task) and plan.in_force.has_setting_for(task) {
      <p class="pace muted">"No runs remain while it's ticked."</p>
    } else if plan.in_force.keep_one_in.has(task) and plan.tried is some(trial) {
      <p class="pace muted">{pace(task, session.night.activity.runs, trial.log.remaining.runs)}</p>
    }
  </li>
}

fn pace(task: Str, logged: [Run], remaining: [Run]) -> Text {
  (before, after) = (fixes.pace_of(task, logged), fixes.pace_of(task, remaining))
  verb = if after.count == 1 { "remains" } else { "remain" }
  left = "{after.count.with_commas()} of {before.count.with_noun("run", "runs")} {verb}"
  was = words.duration(before.mean_gap else return "{left}.")
  now = words.duration(after.mean_gap else return "{left}. They were {was} apart.")
  "{left}, {now} apart instead of {was}."
}

// Times are in microseconds. After a refusal, the field goes back to the value that's in use.
view Field(setting: Setting, name: Str, in_use: Int?, on.choose: Int?) {
  live is_time = setting != :one_in
  live shown = in_use.map(it => if @is_time { entries.seconds(it) } else { "{it}" }) else ""

  fn enter(typed: Str) {
    number: Int? = match setting {
      :one_in => entries.read_one_in(typed)
      :timeout => entries.read_timeout(typed)
      :radio_timer => entries.read_radio_timer(typed)
    }

    if number is none and not typed.is_blank() {
      toasts.show("{setting.prompt}: give {setting.range}, or leave it blank.", kind: :error)
    } else {
      on.choose(number)
    }
  }

  <div class="fix">
    <label>
      <span class="words">{setting.prompt}</span>
      <input
        aria-label={name}
        inputmode={if @is_time { "decimal" } else { "numeric" }}
        placeholder={if @is_time { "T" } else { "N" }}
        value={@shown}
        on.change={enter(value)}
      />
      <span class="unit">
        if @is_time { "s" }
      </span>
    </label>
    if in_use is not none {
      <ClearButton label="Clear: {name}" on.clear={on.choose(none)}/>
    }
  </div>
}

view ClearButton(label: Str, on.clear) {
  <button class="ghost icon small" aria-label={label} on.click={on.clear()}>
    <Icon name={icons.x}/>
  </button>
}
