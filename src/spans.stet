// Unbroken runs of a stroke's ink, and what's left of one when others are cut out of it.

// Says which bit of a stroke's ink is meant, wherever that has been moved to. The pen's first point
// is at 0, and each later one is `segment_length` further on.
pub type Position = Int

// Even the longest segment has more than one position for each thousandth of a unit.
pub const segment_length = 1 << 32

// It includes both of its ends.
pub data Span { first: Position, last: Position }

pub fn Span.contains(self, other: Span) -> Bool { @first <= other.first and other.last <= @last }

pub spec fn covers(spans: [Span], at: Int) -> Bool {
  any span in spans { span.first <= at <= span.last }
}

pub spec fn misses(cut: Span, span: Span) -> Bool {
  cut.first <= cut.last < span.first or span.last < cut.first <= cut.last
}

pub spec fn is_in_order(spans: [Span]) -> Bool {
  every i in 0..spans.size {
    every j in i..spans.size { spans[i].first <= spans[j].first }
  }
}

// Returns what's left of this span, in order. The cuts have to be in the order of their starts, and
// may overlap.
pub fn Span.without(self, cuts: [Span]) -> List<Span> {
  // No ink is lost unless it was cut.
  claim every at: Int {
    if @first <= at <= @last and not covers(cuts, at) { covers(result, at) }
  }

  claim is_in_order(result)

  // No ink appears, and none that was cut is left.
  claim every span in result { @first <= span.first <= span.last <= @last }
  claim if is_in_order(cuts) {
    every span in result {
      every cut in cuts { span.last < cut.first or cut.last < span.first }
    }
  }

  // So exactly the ink that was cut goes.
  claim if is_in_order(cuts) {
    every at: Int {
      covers(result, at) == (@first <= at <= @last and not covers(cuts, at))
    }
  }

  // A span that no cut reaches stays in one piece.
  claim if @first <= @last and every cut in cuts { misses(cut, self) } { result == [self] }

  var kept = List<Span>(), next = @first
  for cut in cuts {
    // All the ink before `next` has been kept, unless it was cut.
    invariant every at: Int {
      if @first <= at <= @last and at < next and not covers(cuts, at) { covers(kept, at) }
    }

    gap = Span { first: next, last: min(cut.first - 1, @last) }
    if gap.first <= gap.last { kept.push(gap) }
    next = max(next, cut.last + 1)
  }

  if next <= @last { kept.push(Span { first: next, last: @last }) }
  kept
}

// Returns the parts of this span that are in any of the others, in order, with those that touch or
// overlap joined. The others have to be in the order of their starts.
pub fn Span.parts_in(self, others: [Span]) -> List<Span> {
  outside = @without(others)
  @without(outside)
}
