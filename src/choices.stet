// The whole rule for which rejoined strokes a selection holds.
//
// Somebody's undo can put a stroke back together from its pieces. A selection holds that stroke if
// its user chose some of it, and left none of it out. They left out the pieces that were on their
// screen and that they didn't choose, and all the ink that was drawn after their SEEN.
//
// The undo and the selecting may reach the server in either order. If the undo is later, the room
// offers its strokes to every selection. If it's earlier, the selection finds them in the history,
// which keeps the Growth of each change for that purpose.
import ./objects { Object, Trace }
import ./pen { PenTips }
import ./traces { Traces }
import ./view { View }

// How a change made strokes longer.
pub type Growth =
  | drawn(Trace)                   // A pen has begun on this ink.
  | rejoined(Frozen<List<Trace>>)  // An undo has put these strokes back together.

// What a user chose on the board that they saw. It never changes afterward.
pub type Choice { pub readonly chosen: Traces, left_out: Traces }

pub fn Choice.empty() -> Choice { Choice { chosen: Traces([]), left_out: Traces([]) } }

// `since` is the growth between the board that they saw and now, and `tips` are as they are now.
pub fn Choice.new(chosen: [Object], seen: View, since: [Growth], tips: PenTips) -> Choice {
  Choice {
    chosen: Traces(chosen.map(Object.trace)),
    left_out: Traces(other_pieces(seen, chosen).map(Object.trace) + unseen_ink(since, tips)),
  }
}

// Whether a rejoined stroke counts as something that was chosen.
pub fn Choice.extends_to(self, rejoined: Trace) -> Bool {
  @chosen.overlaps(rejoined) and not @left_out.overlaps(rejoined)
}

// The strokes that were rejoined before the selecting reached the server.
pub fn rejoined_in(since: [Growth]) -> List<Trace> {
  var rejoined = List<Trace>()
  for growth in since {
    if growth is :rejoined(strokes) { rejoined.extend(strokes.value) }
  }

  rejoined
}

// Returns the pieces that weren't chosen, of the strokes that had one chosen.
fn other_pieces(seen: View, chosen: [Object]) -> List<Object> {
  pieces = chosen.filter(object => object.figure is :ink(_))
  if pieces.is_empty() { return [] }
  (ids, origins) =
    (Set.of(pieces.map(piece => piece.id)), Set.of(pieces.map(piece => piece.origin)))
  seen.objects_where(object => origins.has(object.origin) and not ids.has(object.id))
}

// The ink that pens have drawn since SEEN, and all that those still down have yet to draw.
fn unseen_ink(since: [Growth], tips: PenTips) -> List<Trace> {
  var unseen = tips.map((stroke, tip) => Trace.after(stroke, tip))
  for growth in since {
    if growth is :drawn(ink) { unseen.push(ink) }
  }

  unseen
}
