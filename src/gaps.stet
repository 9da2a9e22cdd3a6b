// The whole rule that every cut leaves a gap, so that an erase that removes no ink changes nothing,
// and nor does repeating one. It has three parts:
// - No stretch is cut unless it has some length. That goes for every cut, and is in `among`.
// - An erase has to reach past a margin into a piece whose end a cut has rounded.
// - An erase leaves no mark all by itself, since that would have no such end, and so no margin.
import ./ink { Mark, Piece }
import ./spans { Span }
import ./sweep { Segment, Stretch }

// A cut's ends are rounded to a thousandth of a unit, which can bring what's left of a stroke up to
// 0.71 of that into the eraser's reach. So an erase has to reach this far into a piece to cut it.
const rounding_margin = 1

// Returns the covered stretches of a piece that would leave a gap. Even a dot does, if it's all
// that there is.
pub fn among(piece: Piece, covered: [Span]) -> List<Span> {
  claim spans.is_in_order(result)
  claim every span in result {
    piece.span().first <= span.first <= span.last <= piece.span().last
  }

  claim every at: Int {
    if spans.covers(result, at) { spans.covers(covered, at) }
  }

  whole = piece.span()
  stretches = whole.parts_in(covered)
  if stretches == [whole] { return stretches }

  var visible = List<Span>()
  has_length = piece.have_length(stretches)
  for i, span in stretches {
    if has_length[i] { visible.push(span) }
  }

  visible
}

// One leg of an eraser's path is within `reach` of this part of the ink between two marks.
pub data Contact { from: Mark, to: Mark, part: Stretch, leg: Segment, reach: Int }

fn Contact.is_past_margin(self) -> Bool {
  line = Segment { from: @from.point, to: @to.point }
  line.part_near(@leg, @reach - rounding_margin) is not none
}

// An end that would leave a mark all by itself is moved onto that mark.
fn Contact.span(self) -> Span {
  length = @to.at - @from.at
  first = @from.at + (@part.start * F64(length)).round().to_int_clamped(0, length)
  last = @from.at + (@part.end * F64(length)).round().to_int_clamped(0, length)
  Span {
    first: if first == @from.at + 1 { @from.at } else { first },
    last: if last == @to.at - 1 { @to.at } else { last },
  }
}

// What an erase's contacts with one piece add up to.
pub type Coverage { pub readonly touched: List<Span> = [], is_past_margin: Bool }

pub fn Coverage.new(piece: Piece) -> Coverage {
  Coverage { is_past_margin: not piece.has_cut_end() }
}

pub fn Coverage.add(edit self, contact: Contact) {
  add_span(edit @touched, contact.span())
  @is_past_margin = @is_past_margin or contact.is_past_margin()
}

// Once any contact is past the margin, they all count in full.
pub fn Coverage.covered(take self) -> List<Span> {
  if @is_past_margin { @touched } else { [] }
}

// Joins a span to the last one if they touch, which keeps the list short where the eraser runs
// along a stroke.
fn add_span(edit covered: List<Span>, span: Span) {
  if edit covered.get(covered.size - 1) is some(previous)
      and span.first <= previous.last + 1
      and previous.first <= span.last + 1 {
    previous = Span { first: min(previous.first, span.first), last: max(previous.last, span.last) }
  } else {
    covered.push(span)
  }
}
