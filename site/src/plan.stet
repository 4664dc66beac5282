// The fixes that are being tried, to see how the phone would do with them.
import ./rules/fixes { Fixes, OneIn, RadioTimer, Timeout }
import ./rules/trial { Trial }
import ./session

pub var in_force = Fixes {}

// It's none if there's nothing to try.
pub live tried: Frozen<Trial>? = if @in_force == Fixes {} {
  none
} else {
  Frozen.of(Trial(session.night, @in_force))
}

pub fn toggle(task: Str) {
  if not @in_force.removed.swap_remove(task) { @in_force.removed.add(task) }
}

// In each of these, none clears the fix.
pub fn keep_one_in(task: Str, count: OneIn?) {
  match count {
    some(it) => @in_force.keep_one_in[task] = it
    none => _ = @in_force.keep_one_in.swap_remove(task)
  }
}

pub fn stop_after(task: Str, limit: Timeout?) {
  match limit {
    some(it) => @in_force.stop_after[task] = it
    none => _ = @in_force.stop_after.swap_remove(task)
  }
}

pub fn release_after(timer: RadioTimer?) { @in_force.release_after = timer }

pub fn put_back() { @in_force = Fixes {} }
