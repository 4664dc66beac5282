// The chart of the current.
import page
import ../chart/axes { Scale }
import ../chart/plot
import ../navigation
import ../plan
import ../rules/span { minute }
import ../session
import ../words
import ./controls { Controls }
import ./layers { Layers }
import ./overview { Overview }
import ./readout { Legend, Readout }
import ./stage { Stage, Tool }
import ./task_lanes { LaneNames, TaskLanes }
import ./time_labels { TimeLabels }

// The chart's width in pixels, once it has been measured.
var width = 800

var is_linear = false

// From far off, a wake-up is narrower than a pixel, so the columns are widened to make it show.
live is_distant = navigation.shown.length() > 20 * minute
live column_count = if @is_distant { @width / 2 } else { @width }
live columns = plot.columns(session.night, navigation.shown, @column_count)
live night_peak = plot.peak_in(session.night.trace, session.whole)

live scale = if @is_linear {
  axes.linear(@columns.map(column => column.peak).max() else 0)
} else {
  axes.logarithmic(session.night.levels.sleeping, @night_peak)
}

pub view Scope() {
  var tool = Tool.select

  task measure {
    await page.watch_rect("#stage", rect => {
      if rect is some(box) { @width = box.width.to_int_clamped(100, 4000) }
    })
  }

  <section class="scope panel" aria-label="Current over time">
    <Controls tool={edit @tool} is_linear={edit @is_linear}/>
    <div class="charts">
      <Overview/>
      <div class="gutter"><CurrentLabels/><LaneNames/></div>
      <Stage tool={@tool}>
        view readout(fraction) {
          column =
            @columns.get((fraction * F64(@column_count)).floor().to_int() else -1) else return
          <Readout column={column} fraction={fraction}/>
        }
        <Current/>
        <TaskLanes columns={@column_count}/>
        <TimeLabels shown={navigation.shown} width={@width}/>
      </Stage>
    </div>
    <Legend/>
  </section>
}

view Current() {
  live layers = plot.layers(@columns, @scale, session.night.levels.sleeping, session.palette)
  live freed = plan.tried?.freed(navigation.shown) else []

  <svg
    class="current"
    viewBox="0 0 {@column_count} {plot.height}"
    preserveAspectRatio="none"
    role="img"
    aria-label="The measured current, colored by who pays for it"
  >
    for tick in @scale.ticks() {
      y = plot.y_of(@scale, tick)
      <line class="grid" x2={@column_count} y1={y} y2={y}/>
    }
    <Layers layers={@layers}/>
    <path class="saved" d={plot.savings(session.night, @freed, @columns, @scale)}/>
    if not @is_distant { <path class="outline" d={plot.outline(@columns, @scale)}/> }
    threshold = plot.y_of(@scale, session.night.levels.threshold)
    <line class="threshold" x2={@column_count} y1={threshold} y2={threshold}/>
  </svg>
}

view CurrentLabels() {
  <div class="current-labels" aria-hidden="true">
    for tick in @scale.ticks() {
      <span style.bottom="{100.0 * @scale.height_of(tick)}%">{words.current(tick)}</span>
    }
  </div>
}
