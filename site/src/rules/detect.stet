// Finds the wake-ups, given a threshold.
import ./span { Span, are_in_order, millisecond }
import ./trace { Current, Trace }

// A connected radio listens a few times a second, and may nap in between.
pub const usual_dip = 500 * millisecond

// The stretches when the current is above the threshold. A radio naps between the pulses of its
// tail, so a dip that's no longer than `longest_dip` doesn't end one.
pub fn wake_ups(trace: Trace, threshold: Current, longest_dip: Int) -> List<Span> {
  claim are_in_order(result)
  claim every reading in trace.readings {
    if reading.current > threshold {
      any span in result { span.covers(reading.span) }
    }
  }

  // Nor is sleep taken for a wake-up, or one wake-up for two.
  claim every span in result { is_awake_throughout(span, trace, threshold, longest_dip) }
  claim every i in 1..result.size { result[i].from - result[i - 1].to > longest_dip }

  var found = List<Span>()
  for i, reading in trace.readings {
    invariant every span in found { i > 0 and span.to <= trace.readings[i - 1].span.to }

    if reading.current <= threshold { continue }
    if found.last() is some(last) and reading.span.from - last.to <= longest_dip {
      found[found.size - 1] = Span { from: last.from, to: reading.span.to }
    } else {
      found.push(reading.span)
    }
  }

  found
}

// The span begins and ends above the threshold, and has no longer dip than is allowed.
pub spec fn is_awake_throughout(
  span: Span,
  trace: Trace,
  threshold: Current,
  longest_dip: Int,
) -> Bool {
  opaque

  (any first in trace.readings { first.current > threshold and first.span.from == span.from })
    and (any last in trace.readings { last.current > threshold and last.span.to == span.to })
    and every reading in trace.readings {
      if reading.current > threshold and span.from < reading.span.from < span.to {
        any earlier in trace.readings {
          earlier.current > threshold and 0 <= reading.span.from - earlier.span.to <= longest_dip
        }
      }
    }
}
