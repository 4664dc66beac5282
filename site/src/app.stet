import ./views/scope { Scope }
import ./views/top_bar { TopBar }

view Page() {
  <div class="app dark">
    <TopBar/>
    <main>
      <Scope/>
    </main>
  </div>
}
