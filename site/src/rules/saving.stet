// What a saving does for standby time. There are two ways to work out the saving itself:
// - `removal` leaves out whole tasks. Call it for "Gain without", which is needed for every task at
//   each move of a drag. It only reads the selection's slices, which the night already has.
// - `trial` tries any fixes, ticks included. Call it for the estimate. A fix may leave some of a
//   task's runs, which slices can't show, so it goes through the whole night again. That's too slow
//   to do once for each task.
// `trial.ticks_are_removals` proves that they agree wherever both apply.
import ./span { Span }

pub type Capacity = Int where 1 <= it <= 100_000, "Give a capacity from 1 to 100,000 mAh."

// How long a full battery would last if the phone kept drawing this charge in each such span. It's
// none if nothing is drawn.
pub fn standby_hours(capacity: Capacity, drawn: Int, span: Span) -> F64? {
  claim (result is none) == (drawn <= 0)

  if drawn <= 0 { return none }
  milliamperes = F64(drawn) / F64(span.length()) / 1000.0
  F64(capacity) / milliamperes
}

// Standby time as measured, and as it would be with some of the charge saved.
pub data Outlook { saved: Int, before: F64?, after: F64? }

pub fn Outlook.new(measured: Int, saved: Int, span: Span, capacity: Capacity) -> Outlook {
  Outlook {
    saved,
    before: standby_hours(capacity, measured, span),
    after: standby_hours(capacity, measured - saved, span),
  }
}

// It's none if nothing would be left to drain the battery.
pub fn Outlook.hours_gained(self) -> F64? { (try @after) - (try @before) }

expect standby_hours(4000, 8000 * 60, Span { from: 10, to: 70 }) == 500.0
expect standby_hours(4000, 0, Span { from: 10, to: 10 }) is none
