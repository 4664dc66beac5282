// The dialog in which people paste their own logs.
import icons { Icon }
import uploads
import widgets/dialog
import ../session
import ../sources/logs

const example_current: Str = embed "example_current.csv"
const example_tasks: Str = embed "example_tasks.csv"

// A browser is very slow to lay out a text area that holds more than this.
const most_bytes_shown = 200_000

// These outlast the dialog, so that closing it by accident loses nothing.
var current_text = ""
var tasks_text = ""

pub view PasteDialog(on.close) {
  var current_problem: Text? = none
  var tasks_problem: Text? = none

  fn analyze() {
    (@current_problem, @tasks_problem) = (none, none)
    log = logs.read_current(@current_text) catch problem {
      @current_problem = problem.message
      return
    }

    recording = logs.read_recording(@tasks_text, log) catch problem {
      @tasks_problem = problem.message
      return
    }

    session.open(recording)
    on.close()
  }

  fn fill_in_example() {
    (@current_text, @tasks_text) = (example_current, example_tasks)
    (@current_problem, @tasks_problem) = (none, none)
  }

  <dialog.Dialog class="paste" aria-label="Paste your logs" on.close={on.close()}>
    <form on.submit={analyze()}>
      <hgroup>
        <h2>"Paste your logs"</h2>
        <p>"Commas, tabs or spaces all work. Nothing leaves this browser."</p>
        <p>
          "A line that begins with # is a comment. But in a log with no other headings, the last "
          "one before the rows is its headings if it has one for each column, and names the time "
          "and the current, or the task and its start."
        </p>
      </hgroup>
      <div class="logs">
        <LogField
          label="Measured current"
          placeholder="time_s,current_mA\n0,3.2\n10,180\n11.5,52\n…"
          text={edit @current_text}
          problem={edit @current_problem}
        >
          "A time and a current on each line. A reading holds until the next, and the last marks "
          "the end. Units are seconds and mA unless a heading names others. A time may also be "
          "23:41:07.250."
        </LogField>
        <LogField
          label="Task activity"
          placeholder="task,start,end,radio\nmail-sync,10.1,11.5,yes\n…"
          text={edit @tasks_text}
          problem={edit @tasks_problem}
        >
          "A task, its start, its end or duration, and whether it used the radio, timed as the "
          "current is. Without a radio column, any task may leave a tail."
        </LogField>
      </div>
      <footer>
        if @current_text.is_empty() and @tasks_text.is_empty() {
          <button type="button" class="ghost" on.click={fill_in_example()}>
            "Fill in an example"
          </button>
        }
        <button type="button" on.click={on.close()}>"Cancel"</button>
        <button class="primary">"Analyze"</button>
      </footer>
    </form>
  </dialog.Dialog>
}

view LogField(
  label: Str,
  placeholder: Str,
  edit text: Text,
  edit problem: Text?,
  children: view(),
) {
  action load(files: List<File>) {
    restart if running

    file = files.first() else return
    loaded = await Files.read_text(file)
    @problem = if loaded is none { some("That file isn't UTF-8 text.") } else { none }
    if loaded is some(contents) { @text = contents }
  }

  <uploads.DropZone class="log" on.files={load(value)}>
    if @text.size <= most_bytes_shown {
      <label>
        {label}
        <textarea
          wrap="off"
          spellcheck="false"
          placeholder={placeholder}
          aria-invalid={@problem is not none}
          value={edit @text}
          on.input={@problem = none}
        ></textarea>
      </label>
    } else {
      <strong>{label}</strong>
      <div class="long-log">
        <p>"{@text.lines().size.with_commas()} lines, which is too many to show."</p>
        <button type="button" aria-label="Clear {label}" on.click={(@text, @problem) = ("", none)}>
          "Clear"
        </button>
      </div>
    }
    if @problem is some(message) { <p class="alert danger" role="alert">{message}</p> }
    <small class="muted">children()</small>
    <uploads.FileButton
      class="small"
      aria-label="Choose a file of {label}"
      multiple={false}
      on.files={load(value)}
    >
      <Icon name={icons.file_up}/>
      "Choose a file"
    </uploads.FileButton>
  </uploads.DropZone>
}
