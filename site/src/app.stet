import widgets/shortcuts
import widgets/toasts
import widgets/tooltips
import ./commands
import ./views/detection { ClockWarning, Detection, LevelWarning }
import ./views/ranking { Ranking }
import ./views/scope { Scope }
import ./views/summary { Summary }
import ./views/top_bar { TopBar }
import ./views/wake_ups { WakeUps }
import ./views/what_if { WhatIf }

live available =
  (commands.keyed + commands.aliases).filter(command => commands.is_available(command.id))

view Page() {
  var listener = shortcuts.Listener()

  <div
    class="app dark"
    on.keydown={if @listener.press(event, @available) is some(command) { commands.run(command) }}
  >
    <TopBar/>
    <main>
      <Summary/>
      <LevelWarning/>
      <ClockWarning/>
      <div class="workbench">
        <Scope/>
        <aside><Ranking/><WhatIf/><Detection/></aside>
        <WakeUps/>
      </div>
    </main>
    <toasts.ToastList/>
    <tooltips.Tooltips/>
  </div>
}
