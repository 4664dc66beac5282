import icons { Icon }
import ./views/scope { Scope }

view Page() {
  <div class="app dark">
    <header class="bar">
      <h1><Icon name={icons.battery_low}/>"Standby Drain Trace"</h1>
    </header>
    <main>
      <Scope/>
    </main>
  </div>
}
