// Unbroken runs of a stroke's ink, and what's left of one when others are cut out of it.

// Says which bit of a stroke's ink is meant, wherever that has been moved to. The pen's first point
// is at 0, and each later one is `segment_length` further on.
pub type Position = Int

// Even the longest segment has more than one position for each thousandth of a unit.
pub const segment_length = 1 << 32

// It includes both of its ends.
pub data Span { first: Position, last: Position }

// Returns what's left of this span, in order. The cuts have to be in the order of their starts, and
// may overlap.
pub fn Span.without(self, cuts: [Span]) -> List<Span> {
  var kept = List<Span>(), next = @first
  for cut in cuts {
    gap = Span { first: next, last: min(cut.first - 1, @last) }
    if gap.first <= gap.last { kept.push(gap) }
    next = max(next, cut.last + 1)
  }

  if next <= @last { kept.push(Span { first: next, last: @last }) }
  kept
}
