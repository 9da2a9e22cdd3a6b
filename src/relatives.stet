// Finds what has become of a trace, among objects that may have been cut or rejoined since.
import ./objects { Id, Object, Trace }

// Some of one board's objects. The pieces of a stroke never overlap, so they're in the order of
// their ends as well as their starts.
pub type Relatives { pub readonly sorted: List<Object> }
  claim every i in 0..@sorted.size {
    every j in i..@sorted.size { @sorted[i].origin <= @sorted[j].origin }
  }

pub fn Relatives.new(objects: [Object]) -> Relatives {
  claim every object in result.sorted { objects.has(object) }

  Relatives { sorted: objects.sorted_by(object => object.trace().start()) }
}

// Returns the objects that have any of a trace.
pub fn Relatives.overlapping(self, trace: Trace) -> [Object] {
  claim every object in result { @sorted.has(object) and object.origin == trace.origin }

  from = @sorted.partition_point(object => object.trace().end() < trace.start())
  to = @sorted.partition_point(object => object.trace().start() <= trace.end())

  @sorted[from..to]
}

// Returns the objects that lie wholly within a trace. That leaves out a stroke that has been
// rejoined with other ink.
pub fn Relatives.held_by(self, trace: Trace) -> List<Object> {
  claim every object in result { @sorted.has(object) and had_all_of(trace, object) }

  @overlapping(trace).filter(object => trace.span.contains(object.trace().span))
}

// The object is the traced one or a piece of it, and has no ink that the trace didn't.
pub spec fn had_all_of(trace: Trace, object: Object) -> Bool {
  object.origin == trace.origin
    and if object.figure is :ink(piece) {
      every mark in piece.marks.value { trace.span.first <= mark.at <= trace.span.last }
    }
}
