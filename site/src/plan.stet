// The fixes that are being tried, to see how the phone would do with them.
import ./rules/fixes { Fixes }
import ./rules/trial { Trial }
import ./session

pub var in_force = Fixes {}

// It's none if there's nothing to try.
pub live tried: Frozen<Trial>? = if @in_force == Fixes {} {
  none
} else {
  Frozen.of(Trial(session.night, @in_force))
}

pub fn toggle(task: Str) {
  if not @in_force.removed.swap_remove(task) { @in_force.removed.add(task) }
}

pub fn put_back() { @in_force = Fixes {} }
