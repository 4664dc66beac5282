part of trial

// These are just the remaining runs that belong to a wake-up.
spec fn are_kept(kept: [Run], wake: Wake, night: Night, fixes: Fixes) -> Bool {
  (every at, run in night.activity.runs {
    if stays_in(wake, night, fixes, at) { kept.has(fixes.until_stopped(run)) }
  })
    and every left in kept {
      any at, run in night.activity.runs {
        stays_in(wake, night, fixes, at) and left == fixes.until_stopped(run)
      }
    }
}

// Any one of them needs the wake-up's first moment, so it's avoided only if there are none.
proof fn kept_runs_decide(kept: [Run], wake: Wake, night: Night, fixes: Fixes) {
  require are_kept(kept, wake, night, fixes)
  claim keeps_a_run(wake, night, fixes) == not kept.is_empty()
  claim every time: Int {
    is_spare_in(wake, night, fixes, time)
      == (wake.is_paid_for(time) and every run in kept {
        not needs_moment(run, time, wake.span, fixes.shortened(wake.tail))
      })
  }

  claim is_avoided(wake, night, fixes)
      == (kept.is_empty()
        and every time in wake.span.from..wake.span.to { wake.is_paid_for(time) }) by {
    prove if not kept.is_empty() { not is_spare_in(wake, night, fixes, wake.span.from) }
  }
}

proof fn spare_time_is_not_needed(night: Night, fixes: Fixes, part: Span) {
  require every time in part.from..part.to { is_spare_with_fixes(night, fixes, time) }
  claim spares_remaining_runs(night, fixes, part)

  prove every wake in night.wakes {
    every at, run in night.activity.runs {
      if stays_in(wake, night, fixes, at) {
        not needs(
          fixes.until_stopped(run),
          part.within(wake.span),
          wake.span,
          fixes.shortened(wake.tail),
        )
      }
    }
  } by {
    inside = part.within(wake.span)
    prove every time in inside.from..inside.to { is_spare_in(wake, night, fixes, time) }
    needs_some_moment(fixes.until_stopped(run), inside, wake.span, fixes.shortened(wake.tail))
  }
}

proof fn saving_is_part(night: Night, fixes: Fixes, span: Span) {
  claim 0 <= saved(night, fixes, span) <= night.excess.drawn(span)

  all_count(night.excess, span, _ => true)
}
