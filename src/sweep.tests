fn segment(x1: Int, y1: Int, x2: Int, y2: Int) -> Segment {
  Segment { from: Point { x: x1, y: y1 }, to: Point { x: x2, y: y2 } }
}

const line = segment(0, 0, 80, 0)

expect line.part_near(segment(40, -50, 40, 50), 10) == Stretch { start: 0.375, end: 0.625 }
expect line.part_near(segment(40, 0, 40, 0), 10) == Stretch { start: 0.375, end: 0.625 }
expect line.part_near(segment(-50, 5, 150, 5), 10) == Stretch { start: 0.0, end: 1.0 }
expect line.part_near(segment(0, 11, 80, 11), 10) is none
expect line.part_near(segment(95, 0, 200, 0), 10) is none

// The textbook distance from a point to a segment.
fn distance_to(path: Segment, x: F64, y: F64) -> F64 {
  (dx, dy) = (F64(path.to.x - path.from.x), F64(path.to.y - path.from.y))
  (px, py) = (x - F64(path.from.x), y - F64(path.from.y))
  length_squared = dx * dx + dy * dy
  t = if length_squared == 0.0 {
    0.0
  } else {
    ((px * dx + py * dy) / length_squared).clamp(0.0, 1.0)
  }

  ((px - t * dx).powi(2) + (py - t * dy).powi(2)).sqrt()
}

type Small = Int where -10 <= it <= 10
type Radius = Int where 1 <= it <= 8

test "a point is covered just if it's near the path, at any scale" (
  ends: [Small; 8],
  radius: Radius,
) {
  scale = each(1, 1000, 100_000_000)
  ink = segment(ends[0] * scale, ends[1] * scale, ends[2] * scale, ends[3] * scale)
  path = segment(ends[4] * scale, ends[5] * scale, ends[6] * scale, ends[7] * scale)
  covered = ink.part_near(path, radius * scale)

  for step in 0..=50 {
    t = F64(step) / 50.0
    x = F64(ink.from.x) + t * F64(ink.to.x - ink.from.x)
    y = F64(ink.from.y) + t * F64(ink.to.y - ink.from.y)
    gap = distance_to(path, x, y) / F64(scale) - F64(radius)

    // On the very edge, rounding may go either way.
    if gap.abs() < 1e-9 { continue }
    expect (covered is some(part) and part.start <= t <= part.end) == (gap < 0.0)
  }
}
