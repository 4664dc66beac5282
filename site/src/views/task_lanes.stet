// The wake-ups and the task log, lined up under the current.
import ../chart/lanes
import ../navigation
import ../plan
import ../rules/paging
import ../session

pub view TaskLanes(columns: Int) {
  live wake_ups = paging.real_wake_ups(session.night, navigation.shown)

  <div class="lanes" role="img" aria-label="When the phone was awake, and when each task ran">
    <svg class="lane awake" viewBox="0 0 {columns} 1" preserveAspectRatio="none">
      <path class="paint" d={lanes.marks(@wake_ups, navigation.shown, columns)}/>
    </svg>
    for lane in lanes.of(
      session.night,
      session.palette,
      navigation.shown,
      columns,
      tried: plan.tried,
    ) {
      <svg class="lane task-{lane.hue}" viewBox="0 0 {columns} 1" preserveAspectRatio="none">
        <path class="paint tail" transform="translate(0 0.25) scale(1 0.5)" d={lane.tails}/>
        <path class="paint gone" d={lane.dropped + lane.cut_off}/>
        <path class="paint work" d={lane.work}/>
        // These go on top, since from far off a column may have work that remains too.
        <path class="paint dropped" transform="translate(0 0.4) scale(1 0.2)" d={lane.dropped}/>
        <path class="paint cut-off" transform="translate(0 0.75) scale(1 0.25)" d={lane.cut_off}/>
      </svg>
    }
  </div>
}

pub view LaneNames() {
  <ul class="lane-names">
    <li class="awake">"wake-ups"</li>
    for hue in 0..session.palette.used_hues() {
      <li class="task-{hue}">{session.palette.label(hue)}</li>
    }
  </ul>
}
