import ./views/ranking { Ranking }
import ./views/scope { Scope }
import ./views/summary { Summary }
import ./views/top_bar { TopBar }

view Page() {
  <div class="app dark">
    <TopBar/>
    <main>
      <Summary/>
      <div class="workbench">
        <Scope/>
        <aside><Ranking/></aside>
      </div>
    </main>
  </div>
}
