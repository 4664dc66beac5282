// Small traces and runs for tests, written in milliseconds and milliamperes.
import ./activity { Run }
import ./span { Span, millisecond }
import ./trace { Trace }

pub fn ms(from: Int, to: Int) -> Span { Span { from: from * millisecond, to: to * millisecond } }

// Each step is a length and a current.
pub fn trace_of(steps: [(Int, Int)]) -> Trace {
  var trace = Trace()
  for (length, current) in steps {
    trace.extend(trace.end + length * millisecond, current * 1000)
  }

  trace
}

pub fn radio(task: Str, from: Int, to: Int) -> Run {
  Run { task, span: ms(from, to), uses_radio: true }
}

pub fn local(task: Str, from: Int, to: Int) -> Run {
  Run { task, span: ms(from, to), uses_radio: false }
}
