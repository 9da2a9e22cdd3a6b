// Finds what has become of a trace, among objects that may have been cut or rejoined since.
import ./objects { Id, Object, Trace }
import ./spans { Position }

// Some of one board's objects. The pieces of a stroke never overlap, so they're in the order of
// their ends as well as their starts.
pub type Relatives { pub readonly sorted: List<Object> }
  claim every i in 0..@sorted.size {
    every j in i..@sorted.size { @sorted[i].origin <= @sorted[j].origin }
  }

pub fn Relatives.new(objects: [Object]) -> Relatives {
  claim every object in result.sorted { objects.has(object) }

  Relatives { sorted: objects.sorted_by(object => start_of(object.trace())) }
}

// Returns the objects that have any of a trace.
pub fn Relatives.overlapping(self, trace: Trace) -> [Object] {
  claim every object in result { @sorted.has(object) and object.origin == trace.origin }

  from = @sorted.partition_point(object => end_of(object.trace()) < start_of(trace))
  to = @sorted.partition_point(object => start_of(object.trace()) <= end_of(trace))

  @sorted[from..to]
}

// Returns the objects that lie wholly within a trace. That leaves out a stroke that has been
// rejoined with other ink.
pub fn Relatives.held_by(self, trace: Trace) -> List<Object> {
  claim every object in result { @sorted.has(object) and had_all_of(trace, object) }

  @overlapping(trace).filter(object => trace.span.contains(object.trace().span))
}

// The object is the traced one or a piece of it, and has no ink that the trace didn't.
pub spec fn had_all_of(trace: Trace, object: Object) -> Bool {
  object.origin == trace.origin
    and if object.figure is :ink(piece) {
      every mark in piece.marks.value { trace.span.first <= mark.at <= trace.span.last }
    }
}

fn start_of(trace: Trace) -> (Id, Position) { (trace.origin, trace.span.first) }

fn end_of(trace: Trace) -> (Id, Position) { (trace.origin, trace.span.last) }
