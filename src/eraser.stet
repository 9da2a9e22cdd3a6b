// The tool that an `erase` or a `wipe` drags along a path, and which ink that reaches on the board
// as its user saw it. cutting.stet then takes that ink off the board.
import ./gaps { Contact, Coverage }
import ./geometry { Point, Rect, Thickness }
import ./objects { Object }
import ./spans { Span }
import ./sweep { Segment }
import ./view { View }

// Each of a path's segments may have to be tried against all the ink on the board.
pub const max_path_points = 64

pub type Eraser { radius: Thickness, path: List<Segment>, bounds: Rect }

pub fn Eraser.new(radius: Thickness, points: [Point]) -> Eraser {
  require points.size > 0

  path = List.filled_by(max(points.size - 1, 1), i => {
    Segment { from: points[i], to: points[min(i + 1, points.size - 1)] }
  })

  var bounds = Rect.around(points[0])
  for segment in path { bounds = bounds.union(segment.bounds()) }
  Eraser { radius, path, bounds }
}

pub fn Eraser.start(self) -> Point { @path[0].from }

pub fn Eraser.end(self) -> Point { @path[@path.size - 1].to }

// Returns the strokes that its path may have touched, as the user saw them.
pub fn Eraser.strokes_nearby(self, seen: View) -> List<Object> {
  claim every object in result { seen.objects().get(object.id) == object }

  seen.objects_where(object => @is_near_stroke(object))
}

// Returns just those that it did touch.
pub fn Eraser.strokes_touched(self, seen: View) -> List<Object> {
  claim every object in result { seen.objects().get(object.id) == object }

  seen.objects_where(object => @is_near_stroke(object) and @touches(object))
}

// Half of a line's width is added, so that the round end of what's left stays clear of the eraser.
fn Eraser.reach(self, stroke: Object) -> Int { @radius + stroke.style.width / 2 }

fn Eraser.is_near_stroke(self, object: Object) -> Bool {
  object.figure is :ink(piece) and piece.frame.is_near(@bounds, @reach(object))
}

fn Eraser.touches(self, stroke: Object) -> Bool {
  var is_touched = false
  @each_contact(stroke, stroke.piece().span(), _ => {
    is_touched = true
    :stop
  })

  is_touched
}

pub spec fn is_within(span: Span, object: Object) -> Bool {
  object.figure is :ink(piece)
    and piece.span().first <= span.first
    and span.last <= piece.span().last
}

// Returns the ink of a stroke that its path covers. It looks only at the segments that have ink in
// `remaining`, so what has already gone takes no time.
pub fn Eraser.covered_of(self, stroke: Object, remaining: Span) -> List<Span> {
  claim every span in result { is_within(span, stroke) }

  var coverage = Coverage(stroke.piece())
  @each_contact(stroke, remaining, contact => {
    coverage.add(contact)
    :go_on
  })

  coverage.covered()
}

type Search = go_on | stop

// Calls `visit` wherever its path meets a segment that has ink in `span`, until that says to stop.
fn Eraser.each_contact(self, stroke: Object, span: Span, visit: fn(Contact) -> Search) {
  reach = @reach(stroke)
  var has_stopped = false
  stroke.piece().each_segment(span, (from, to) => {
    line = Segment { from: from.point, to: to.point }
    if has_stopped or not line.bounds().is_near(@bounds, reach) { return }
    for leg in @path {
      part = line.part_near(leg, reach) else continue
      if visit(Contact { from, to, part, leg, reach }) is :stop {
        has_stopped = true
        return
      }
    }
  })
}
