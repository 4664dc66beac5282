// All of the night's real wake-ups, with the costliest first.
import fields
import extra/data_table
import ../navigation
import ../rules/activity { tasks_of }
import ../rules/paging
import ../rules/span { Span, second }
import ../rules/wake { Wake }
import ../session
import ../words

// `charge` is the whole wake-up's, above the sleeping level.
data Row { start: Int, tasks: List<Text>, length: Int, tail: Int, charge: Int }
Row is fields.Fields

fn row_for(wake: Wake) -> Row {
  Row {
    start: wake.span.from,
    tasks: tasks_of(wake.runs).into_list(),
    length: wake.span.length(),
    tail: wake.time_in_tail(),
    charge: session.night.excess.charge(wake.span),
  }
}

fn Row.span(self) -> Span { Span { from: @start, to: @start + @length } }

const columns = [
  data_table.column("start", "Began"),
  data_table.column("tasks", "Tasks", sortable: false, cell_class: "wrap"),
  data_table.column("length", "Awake for"),
  data_table.column("tail", "Radio tail"),
  data_table.column("charge", "Above sleep"),
]

pub view WakeUps() {
  live rows = session.night.wakes
    .filter(wake => not paging.is_pulse(session.night, wake))
    .map(wake => row_for(wake))
  live table =
    data_table.table(@rows, row => "{row.start}", columns, default_sort: "-charge", is_paged: false)

  <section class="wake-ups panel">
    <h2>"Wake-ups " <small>"{@rows.size.with_commas()} in the night"</small></h2>
    <data_table.Table
      table={@table}
      label="Wake-ups"
      empty={
        if session.night.wakes.is_empty() {
          "The current never rose above the threshold."
        } else {
          "The current rose above the threshold only for paging."
        }
      }
      class="rows"
      cards={false}
    >
      view cell(row, field) {
        match field {
          "start" => <Opener span={row.span()}/>
          "tasks" => <TaskNames tasks={row.tasks}/>
          "length" => "{words.duration(row.length)}"
          "tail" => if row.tail == 0 { "–" } else { {words.duration(row.tail)} }
          else => "{words.charge(row.charge)}"
        }
      }
    </data_table.Table>
  </section>
}

view Opener(span: Span) {
  <button
    class="link row-link"
    aria-current={navigation.selection == span}
    on.click={
      navigation.inspect(span)
      Window.scroll_into_view("stage")
    }
  >
    {words.time(span.from, session.clock, second)}
  </button>
}

view TaskNames(tasks: [Text]) {
  <span class="task-names">
    for task in tasks {
      <span class="task-{session.palette.hue(task)}">{task}</span>
    }
    if tasks.is_empty() { <span class="unexplained">"nothing logged"</span> }
  </span>
}
