// The bill: the tasks in order of the charge that they used, and then the rest of the sum.
import fields
import icons { Icon }
import extra/data_table
import ../figures
import ../plan
import ../rules/bill { Share }
import ../rules/paging
import ../rules/statement { Amount, Line }
import ../session
import ../words
import ./controls { SelectionFields }

// `gain` is in hours of standby, and is none if there would be no limit to them.
data Row { task: Text, tail: F64, gain: F64?, amount: Amount }
Row is fields.Fields

fn row_for(line: Line, gain: F64?) -> Row {
  Row {
    task: line.task,
    tail: F64(line.share.tail) / F64(line.share.total()),
    gain,
    amount: line.amount,
  }
}

pub view Ranking() {
  live rows =
    List.filled_by(figures.gains.size, i => row_for(figures.rounded.lines[i], figures.gains[i]))
  live columns = [
    data_table.column("task", "Task"),
    data_table.column("tail", "In tail"),
    data_table.column("gain", "Gain without"),
    data_table.column("amount", figures.rounded.unit.symbol),
  ]
  live table = data_table.table(@rows, row => row.task, @columns, is_paged: false)

  <section class="ranking panel">
    <header>
      <h2>"Where the charge went"</h2>
      <button class="small ghost" aria-label="Download as CSV" on.click={figures.download_bill()}>
        <Icon name={icons.download}/>
        "CSV"
      </button>
    </header>
    <SelectionFields/>
    <SumBar/>
    <data_table.Table
      table={@table}
      label="Tasks by charge used"
      empty="No task used any charge here."
      class="rows"
      cards={false}
    >
      view cell(row, field) {
        share = figures.charged.shares.get(row.task) else return
        match field {
          "task" => <TaskCell task={row.task} share={share}/>
          "tail" => if share.tail == 0 { "–" } else { {words.percent(share.tail, share.total())} }
          "gain" => <span class="gain" class.nothing={words.gain(row.gain) == words.gain(0.0)}>
            {words.gain(row.gain)}
          </span>
          else => <b>{words.amount(row.amount)}</b>
        }
      }
    </data_table.Table>
    <Remainder/>
  </section>
}

view TaskCell(task: Str, share: Share) {
  live largest = figures.rounded.lines.first()?.share.total() else share.total()

  <label class="payer task-{session.palette.hue(task)}">
    <input
      type="checkbox"
      aria-label="Remove {task}"
      checked={plan.in_force.removed.has(task)}
      on.change={plan.toggle(task)}
    />
    <span class="name">{task}</span>
    <div class="meter" style.width="{100.0 * F64(share.total()) / F64(@largest)}%">
      <ShareParts share={share}/>
    </div>
  </label>
}

view ShareParts(share: Share) {
  live whole = F64(share.total())

  <span class="work" style.width="{100.0 * F64(share.work) / @whole}%"></span>
  <span class="waking" style.width="{100.0 * F64(share.waking) / @whole}%"></span>
  <span class="tail" style.width="{100.0 * F64(share.tail) / @whole}%"></span>
}

// The whole of the measured charge, as one bar.
view SumBar() {
  fn percent(charge: Int) -> F64 { 100.0 * F64(charge) / F64(max(figures.charged.measured, 1)) }

  <div class="sum-bar" aria-hidden="true">
    for line in figures.rounded.lines key line.task {
      <div
        class="meter task-{session.palette.hue(line.task)}"
        style.width="{percent(line.share.total())}%"
      >
        <ShareParts share={line.share}/>
      </div>
    }
    <span class="sleep" style.width="{percent(figures.charged.sleep)}%"></span>
    if session.has_paging {
      <span class="paging" style.width="{percent(figures.charged.paging)}%"></span>
    }
    <span class="unexplained" style.width="{percent(figures.charged.unexplained)}%"></span>
  </div>
}

view Remainder() {
  <dl class="remainder">
    <div>
      <dt><i class="swatch sleep"></i>"Sleeping drain"</dt>
      <dd>{words.amount(figures.rounded.sleep)}</dd>
    </div>
    if session.has_paging { <PagingLine/> }
    <div>
      <dt>
        <i class="swatch unexplained"></i>"Unexplained" <small>"awake, with no task logged"</small>
      </dt>
      <dd>{words.amount(figures.rounded.unexplained)}</dd>
    </div>
    <div class="total">
      <dt>"Measured, in {figures.rounded.unit.symbol}"</dt>
      <dd>{words.amount(figures.rounded.measured)}</dd>
    </div>
  </dl>
}

view PagingLine() {
  live count = paging.pulse_count(session.night, figures.span)

  <div>
    <dt>
      <i class="swatch paging"></i>
      "Paging"
      <small class="pulses">
        if @count == 0 { "no pulses" } else { {@count.with_noun("pulse", "pulses")} }
      </small>
    </dt>
    <dd>{words.amount(figures.rounded.paging)}</dd>
  </div>
}
