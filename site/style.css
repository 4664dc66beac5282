@import "stet/look";

@palette { color: #56c8ff; gray: cool }

:root {
  --font-size: 14px;
  --radius: 8px;
  --night: #090d16;
  --panel: #101725;
  --screen: #0a101c;
  --line: #222d42;
  --quiet: #94a1b8;
  --bright: #eef3fb;
  --gone: #39435a;
  --good: #6fe3a5;
  --mono: ui-monospace, "SF Mono", Menlo, Consolas, "Liberation Mono", monospace;
}

.app {
  --background: var(--panel);
  --card: var(--panel);
  --popover: #172032;
  --border: var(--line);
  --muted: #1a2438;
  --secondary: #1d283e;
  --accent: #22304a;
  --muted-foreground: var(--quiet);
}

body { background: var(--night) }

.app { background: var(--night); min-height: 100dvh; font-variant-numeric: tabular-nums }
.app > main { max-width: 110rem; margin: 0 auto; padding: 0 1.25rem 2rem }

.bar { display: flex; flex-wrap: wrap; align-items: center; gap: 0.5rem; padding: 0.7rem 1.25rem }
.bar { max-width: 110rem; margin: 0 auto }
.bar h1 { display: flex; align-items: center; gap: 0.5rem; margin: 0 auto 0 0; font-size: 1.1rem }
.bar h1 svg { color: #ffb347 }

.panel { background: var(--panel); border: 1px solid var(--line); border-radius: 12px; padding: 1rem }
.panel h2 { margin: 0; font-size: 1rem }

/* Whatever stands for a payer takes its color from --paint. */
.task-0 { --paint: #ffb347 }
.task-1 { --paint: #56c8ff }
.task-2 { --paint: #ff7aa8 }
.task-3 { --paint: #6fe3a5 }
.task-4 { --paint: #b39bff }
.task-5 { --paint: #f2ee6d }
.task-6 { --paint: #ff7a5c }
.task-7 { --paint: #4fe0d8 }
.task-8 { --paint: #c2a98b }
.sleep { --paint: #34386b }
.paging { --paint: #5a78ff }
.unexplained { --paint: #9aa3b2 }

.paint { fill: var(--paint); shape-rendering: crispEdges }
.paint.tail { fill-opacity: 0.45 }
.paint.waking { fill-opacity: 0.72 }

/* The chart */
.charts { --current-height: clamp(12rem, 30vh, 26rem); display: grid; grid-template-columns: 7.5rem minmax(0, 1fr) }
.charts svg { display: block; width: 100% }
.stage { position: relative; overflow: hidden; outline: none; cursor: crosshair; touch-action: pan-y; user-select: none }
.stage.tool-pan { cursor: grab }
.marker { position: absolute; inset-block: 0; min-width: 2px; pointer-events: none; border-inline: 1px solid var(--bright); box-shadow: 0 0 0 200vw rgb(16 23 37 / 0.6) }

.overview { position: relative; margin-bottom: 0.6rem; overflow: hidden; border-radius: 4px; background: var(--screen); cursor: ew-resize; touch-action: pan-y }
.overview svg { height: 4.25rem }
.overview .paint { shape-rendering: auto }
.overview-label { align-self: center; margin: 0 0.6rem 0.6rem 0; color: var(--quiet); font-size: 12px; text-align: right }
.overview-label b { display: block; color: var(--bright); font-size: 1rem }

.controls { display: flex; flex-wrap: wrap; align-items: center; gap: 0.5rem; margin-bottom: 0.75rem }
.controls .group { display: flex; align-items: center; padding: 1px; border: 1px solid var(--line); border-radius: var(--radius) }
.controls .group + .segmented { margin-left: auto }
.controls .width { min-width: 5.4rem; text-align: center; font-weight: 600 }

.current { height: var(--current-height); background: var(--screen); border-radius: 4px }
.grid, .outline, .threshold { fill: none; vector-effect: non-scaling-stroke }
.grid { stroke: var(--line); shape-rendering: crispEdges }
.outline { stroke: var(--bright); stroke-opacity: 0.75 }

.saved { fill: #0d1f1c; fill-opacity: 0.9; shape-rendering: crispEdges }
.swatch.saved { background: #0d1f1c; outline: 1px solid var(--quiet) }
.threshold { stroke: var(--quiet); stroke-dasharray: 3 4; shape-rendering: crispEdges }

.lanes, .lane-names { display: grid; grid-template-columns: minmax(0, 1fr); grid-auto-rows: 14px; gap: 4px; margin: 8px 0 6px; padding: 0 }
.lane { height: 14px; background: var(--screen) }
.awake { --paint: #8394b5 }
.gone { --paint: var(--gone) }
.dropped { --paint: var(--bright) }
.cut-off { --paint: #ff4d4d }
.swatch.dropped { background: linear-gradient(var(--gone) 40%, var(--paint) 0 60%, var(--gone) 0) }
.swatch.cut-off { background: linear-gradient(var(--gone) 75%, var(--paint) 0) }
.lane-names li { display: block; margin: 0; padding-right: 0.6rem; overflow: hidden; color: var(--paint); font-size: 12px; line-height: 14px; text-align: right; text-overflow: ellipsis; white-space: nowrap }

.cursor { position: absolute; inset-block: 0; border-left: 1px solid rgb(238 243 251 / 0.5); pointer-events: none }
.readout { position: absolute; width: max-content; top: 0.5rem; left: 0.6rem; padding: 0.45rem 0.65rem; border: 1px solid #33415c; border-radius: 6px; background: rgb(9 13 22 / 0.92); font-size: 12px; white-space: nowrap }
.readout.flipped { left: auto; right: 0.6rem }
.readout p { margin: 0 }
.readout .swatch { margin-right: 0.4rem }

.legend { display: flex; flex-wrap: wrap; gap: 0.3rem 1rem; margin: 0.75rem 0 0; padding: 0; color: var(--quiet); font-size: 12px }
.legend li { display: flex; align-items: center; gap: 0.35rem; margin: 0 }
.legend .dashes { width: 1rem; border-top: 1px dashed }
.legend .hint { margin-left: auto }

.current-labels, .time-labels { position: relative; color: var(--quiet); font: 11px/1 var(--mono) }
.current-labels span, .time-labels span { position: absolute; white-space: nowrap }
.current-labels { height: var(--current-height) }
.current-labels span { right: 0.6rem; translate: 0 50% }
.time-labels { height: 1.4rem; overflow: hidden }
.time-labels span { top: 0; padding: 0.5rem 0 0 0.3rem; border-left: 1px solid #46546f }

/* The paste dialog */
dialog.paste { width: min(56rem, 100vw - 2rem); max-width: none }
.paste form { max-width: none }
.paste footer .ghost { margin-right: auto }
.logs { display: grid; gap: 1rem; grid-template-columns: repeat(auto-fit, minmax(min(18rem, 100%), 1fr)) }
.log { display: flex; flex-direction: column; gap: 0.6rem; padding: 0; border: 0; text-align: left }
.log > button { align-self: start; margin-top: auto }
.log.dropping { outline: 2px dashed var(--primary); outline-offset: 4px }
.log textarea, .long-log { field-sizing: fixed; width: 100%; height: 14rem; font: 12px/1.5 var(--mono) }
.long-log { display: grid; place-content: center; justify-items: center; gap: 0.6rem; border: 1px solid var(--line); border-radius: var(--radius) }

/* The summary, and the layout below it */
/* Its height mustn't follow its words, or the chart would jump in the middle of a drag. */
.summary { display: grid; grid-template-columns: minmax(0, 1fr); align-items: center; gap: 0.75rem 2rem; padding: 0.4rem 0 1rem }
.verdict p { overflow: hidden; text-overflow: ellipsis; white-space: nowrap }
.advice { margin: 0.15rem 0 0; color: var(--quiet) }
.finding { margin: 0; font-size: clamp(1.15rem, 1.42vw, 1.4rem); line-height: 1.3 }
.finding b { color: var(--paint) }
.remark { min-height: 2lh; margin-top: -0.6rem }
.remark p { margin: 0 }
.figures { display: flex; flex-wrap: wrap; gap: 0.5rem 1.75rem; margin: 0 }
.figures > div { display: block }
.figures dt { color: var(--quiet); font-size: 0.85rem }
.figures dd { margin: 0; font-size: 1.25rem; font-weight: 600; white-space: nowrap }

.workbench { display: grid; gap: 1rem; grid-template-columns: minmax(0, 1fr); align-items: start }
.workbench > aside { display: grid; gap: 1rem; grid-template-columns: minmax(0, 1fr) }
@media (min-width: 79rem) {
  .summary { grid-template-columns: minmax(0, 1fr) auto }
  .remark { grid-area: 2 / 1 / 3 / 3; margin-bottom: -0.4rem }
}
@media (min-width: 72rem) {
  .remark { min-height: 1lh }
  .workbench { grid-template-columns: minmax(0, 1fr) 31rem; grid-template-rows: auto 1fr }
  .workbench > aside { grid-area: 1 / 2 / 3 }
}

/* The bill */
.selection { display: flex; flex-wrap: wrap; align-items: center; gap: 0.4rem 0.5rem; min-height: 2.1rem; margin-top: 0.5rem; color: var(--quiet) }
.selection label { display: flex; align-items: center; gap: 0.4rem; font-weight: normal; color: inherit }
.selection input { width: 7.8rem; min-height: 0; height: 1.9rem; padding: 0 0.45rem; font: 13px var(--mono); color: var(--bright) }
.selection .extent { margin-left: auto }
.sum-bar, .meter { display: flex }
.sum-bar { height: 0.9rem; margin: 0.75rem 0; border-radius: 4px; overflow: hidden; background: var(--screen) }
.sum-bar > span, .meter > span, .swatch { background: var(--paint) }
.meter .tail, .swatch.tail { opacity: 0.45 }
.meter .waking { opacity: 0.72 }
.swatch { display: inline-block; flex: none; width: 0.7rem; height: 0.7rem; border-radius: 2px }
.rows :is(tr, th, td) { --row-background: var(--panel); background: var(--panel) }
.ranking .rows { max-height: 24rem; margin: 0; padding: 0 }
.ranking table { width: 100%; min-width: 0; margin: 0; table-layout: fixed }
.ranking :is(th, td) { padding: 0.3rem 0.5rem }
.ranking th { width: 4.6rem }
.ranking th:first-child { width: auto }
.ranking th:nth-child(3) { width: 7.4rem }
.payer { display: grid; grid-template-columns: auto minmax(0, 1fr); gap: 0 0.55rem; align-items: center; font: inherit; cursor: pointer }
.payer input { grid-row: 1 / 3; margin: 0 }
.payer:has(:checked) .name { text-decoration: line-through; color: var(--quiet) }
.payer .name { display: block; white-space: normal; overflow-wrap: anywhere }
.payer .meter { grid-column: 2; height: 4px; min-width: 2px; margin-top: 3px }
.gain { color: var(--good) }
.gain.nothing { color: var(--quiet) }

.remainder { display: block; margin: 0 }
.remainder > div { display: flex; justify-content: space-between; gap: 1rem; padding: 0.45rem 0.5rem; border-top: 1px solid var(--line) }
.remainder dt { display: flex; align-items: center; gap: 0.6rem; color: inherit }
.remainder small { color: var(--quiet) }
.remainder dd { margin: 0; font-weight: 600 }
.remainder .total { border-top: 3px double #46546f; font-weight: 600; font-size: 1.05rem }

/* The estimate */
.panel > header { display: flex; flex-wrap: wrap; align-items: center; justify-content: space-between; gap: 0.5rem }
.what-if p { margin: 0.6rem 0 0 }
.what-if label { display: flex; align-items: center; gap: 0.4rem; color: var(--quiet); font-weight: normal }
.what-if input { width: 4.4rem; min-height: 0; height: 1.9rem; padding: 0 0.45rem; color: var(--bright); text-align: right }
.what-if > button { margin-top: 0.75rem }
/* The new standby time stays in sight while a field further down is changed. */
.estimate { display: contents; overflow-wrap: anywhere }
.estimate .change { position: sticky; top: 0; z-index: 1; background: var(--panel); font-size: 1.6rem; font-weight: 600 }
.estimate .gain { margin-left: 0.4rem }
.estimate .sum-bar { height: 0.4rem; margin: 0.4rem 0 }
.estimate .gained { --paint: var(--good); flex: 1 }
.caution { color: #e5c07b; font-size: 0.9rem }

/* The fixes */
.what-if .task-choice { margin-top: 0.75rem; padding-top: 0.75rem; border-top: 1px solid var(--line); white-space: nowrap }
.task-choice select { flex: 1; width: 0; text-overflow: ellipsis }
.fixes { display: grid; grid-template-columns: minmax(0, 1fr); gap: 0.5rem; margin: 0.6rem 0 0; padding: 0; list-style: none }
.fixes li { display: flex; flex-wrap: wrap; align-items: center; gap: 0.3rem 0.75rem; margin: 0; padding: 0.4rem 0.3rem 0.5rem 0.6rem; border-left: 3px solid var(--paint, var(--quiet)); border-radius: 4px; background: var(--screen) }
.fixes .whose { display: flex; flex-basis: 100%; align-items: center; gap: 0.5rem }
.fixes b { color: var(--paint, inherit); overflow-wrap: anywhere }
.fixes .badge { flex: none; margin-left: auto }
.fixes .pace { flex-basis: 100%; margin: 0; font-size: 0.9rem }
.fixes button { flex: none }
.fix { display: flex; flex: 1 1 13rem; align-items: center; gap: 0.2rem }
.fix label { white-space: nowrap }
.what-if .fix input { width: 5.2rem; scroll-margin-top: 3rem }

/* The list of wake-ups */
.wake-ups h2 small { margin-left: 0.3rem; color: var(--quiet); font-weight: normal }
.wake-ups .rows { max-height: 17rem; margin: 0.4rem 0 0; padding: 0 }
.wake-ups table { width: 100%; min-width: 36rem; margin: 0; table-layout: fixed }
.wake-ups th { width: 7.5rem }
.wake-ups th:first-child { width: 6rem }
.wake-ups th:first-child button { flex-direction: row; justify-content: start }
.wake-ups th:nth-child(2) { width: auto }
.wake-ups :is(th, td) { padding: 0.3rem 0.5rem }
.wake-ups :is(th, td):first-child { text-align: left }
.wake-ups tbody tr { position: relative }
.wake-ups tbody tr:is(:hover, :has([aria-current="true"])) td { background: var(--muted) }
.wake-ups .row-link { color: var(--bright); font: 13px var(--mono); text-decoration: none }
.wake-ups .row-link::after { content: ""; position: absolute; inset: 0 }
.task-names { display: flex; flex-wrap: wrap; gap: 0 0.75rem }
.task-names span { color: var(--paint); overflow-wrap: anywhere }

/* The settings */
.detection header { min-height: 2rem }
.fields { display: grid; grid-template-columns: repeat(auto-fit, minmax(8.5rem, 1fr)); gap: 0.6rem 0.75rem; align-items: end; margin-top: 0.4rem }
.fields label { gap: 0.2rem; color: var(--quiet); font-size: 0.85rem; font-weight: normal }
.fields input { width: 100%; color: var(--bright); font-size: 1rem }
.fit { margin: 0.6rem 0 0; color: var(--quiet); font-size: 0.85rem }
.level { margin-bottom: 1rem }
.clocks { display: flex; flex-wrap: wrap; align-items: center; justify-content: space-between; gap: 0.5rem; margin-bottom: 1rem }

/* The help dialog */
dialog.help { width: min(52rem, 100vw - 2rem); max-width: none }
.help-columns { display: flex; flex-wrap: wrap; gap: 1.5rem 2.5rem }
.help-columns section { flex: 1 1 14rem }
.help-columns section:first-child { flex: 2 1 20rem }
.help h2 { margin: 0 0 0.75rem; outline: none }
.help p + h2 { margin-top: 1.5rem }
.help p { margin: 0.75rem 0 0 }

/* A phone, held either way up */
@media (max-width: 40rem), (max-height: 30rem) {
  .remark.unneeded { display: none }
}

@media (max-width: 40rem) {
  .app > main { padding: 0 0.6rem 1rem }
  .bar { padding: 0.6rem }
  .bar h1 { flex-basis: 75% }
  .bar #nights { flex: 1 }
  .panel { padding: 0.7rem }
  .verdict p { height: 2lh; white-space: normal }
  .remark { min-height: 3lh }
  .figures { display: grid; grid-template-columns: 1fr 1fr 1fr; gap: 0.5rem }
  .figures dt { font-size: 0.75rem; white-space: nowrap }
  .figures dd { font-size: 1.05rem }
  .charts { grid-template-columns: 4.8rem minmax(0, 1fr) }
  .controls .group + .segmented { margin-left: 0 }
  .overview-label b { font-size: 12px }
  .lane-names li { padding-right: 0.3rem; font-size: 10px }
  .fix { flex-basis: 100% }
  .fix label { flex: 0 0 calc(100% - 2.9rem) }
  .fix .words { flex: 1; white-space: normal }
  .fix .unit { width: 0.5rem }
  .what-if .fix input, .fixes button { height: 2.5rem }
  .what-if .fix input { width: 6.2rem; font-size: 1rem }
  .task-choice select { font-size: 1rem }
  .fixes button { width: 2.5rem }
  .legend .hint, .remainder small:not(.pulses) { display: none }
  .ranking :is(th, td):nth-child(2) { display: none }
}
