// Works out which part of a straight line a round tool covers as it moves from one point to
// another.
import vectors { Vec2, vec2 }
import ./geometry { Point, Rect }

pub data Segment { from: Point, to: Point }

// Part of a line, where 0 is the start of its segment and 1 is the end.
pub data Stretch { start: F64, end: F64 }

const whole_line = Stretch { start: -F64.infinity(), end: F64.infinity() }

pub fn Segment.bounds(self) -> Rect { Rect.between(@from, @to) }

// Returns the part of this segment that's within `reach` of `path`.
pub fn Segment.part_near(self, path: Segment, reach: Int) -> Stretch? {
  if not @bounds().is_near(path.bounds(), reach) { return none }

  // The swept area is a band with a disc at each end. It's convex, so what the three cover is
  // unbroken.
  direction = vector(@from, @to)
  radius = F64(reach)
  discs = join(
    in_disc(vector(path.from, @from), direction, radius),
    in_disc(vector(path.to, @from), direction, radius),
  )
  band = in_band(vector(path.from, @from), direction, vector(path.from, path.to), radius)
  overlap(try join(discs, band), Stretch { start: 0.0, end: 1.0 })
}

pub fn Segment.is_near(self, point: Point, reach: Int) -> Bool {
  @part_near(Segment { from: point, to: point }, reach) is not none
}

fn vector(from: Point, to: Point) -> Vec2<F64> { vec2(F64(to.x - from.x), F64(to.y - from.y)) }

// The line is `start + t * direction`, and the disc is around the origin.
fn in_disc(start: Vec2<F64>, direction: Vec2<F64>, radius: F64) -> Stretch? {
  length = direction.length()
  if length == 0.0 {
    return if start.length() <= radius { whole_line } else { none }
  }

  distance = start.cross(direction).abs() / length
  if distance > radius { return none }
  nearest = -start.dot(direction) / length
  half_chord = (radius * radius - distance * distance).sqrt()
  Stretch { start: (nearest - half_chord) / length, end: (nearest + half_chord) / length }
}

// The band runs from the origin to `axis`, and reaches `radius` to each side.
fn in_band(start: Vec2<F64>, direction: Vec2<F64>, axis: Vec2<F64>, radius: F64) -> Stretch? {
  length = axis.length()
  if length == 0.0 { return none }

  along = try in_range(start.dot(axis), direction.dot(axis), 0.0, axis.length_squared())
  across = try in_range(start.cross(axis), direction.cross(axis), -radius * length, radius * length)
  overlap(along, across)
}

// Where `start + t * slope` is from `low` to `high`.
fn in_range(start: F64, slope: F64, low: F64, high: F64) -> Stretch? {
  if slope == 0.0 {
    return if low <= start <= high { whole_line } else { none }
  }

  (at_low, at_high) = ((low - start) / slope, (high - start) / slope)
  Stretch { start: min(at_low, at_high), end: max(at_low, at_high) }
}

fn overlap(a: Stretch, b: Stretch) -> Stretch? {
  (start, end) = (max(a.start, b.start), min(a.end, b.end))
  if start <= end { Stretch { start, end } } else { none }
}

fn join(a: Stretch?, b: Stretch?) -> Stretch? {
  first = a else return b
  second = b else return a
  Stretch { start: min(first.start, second.start), end: max(first.end, second.end) }
}
