// A set of objects and stretches of ink.
import ./objects { Trace }

// No two of them overlap. It's frozen since every command copies its user's selection.
pub type Traces { pub readonly sorted: Frozen<List<Trace>> }

// Those that overlap are joined.
pub fn Traces.new(traces: [Trace]) -> Traces {
  var sorted = List<Trace>()
  for trace in traces.sorted_by(Trace.start) {
    if edit sorted.get(sorted.size - 1) is some(previous) and trace.start() <= previous.end() {
      previous.span.last = max(previous.span.last, trace.span.last)
    } else {
      sorted.push(trace)
    }
  }

  Traces { sorted: Frozen.of(sorted) }
}

pub fn Traces.overlaps(self, trace: Trace) -> Bool {
  index = @sorted.partition_point(each => each.end() < trace.start())
  @sorted.get(index) is some(next) and next.start() <= trace.end()
}
