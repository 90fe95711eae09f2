// What the claims mean by convex, and by separate. None of this runs, and it calls nothing that
// does, so a slip in geometry.stet can't change what they say.
import ./geometry { Line, Point }

part proofs/boxes
part proofs/walls

pub spec data Arrow { x: Int, y: Int }

pub spec fn arrow(from: Point, to: Point) -> Arrow { Arrow { x: to.x - from.x, y: to.y - from.y } }

pub spec fn dot(a: Arrow, b: Arrow) -> Int { a.x * b.x + a.y * b.y }

// This is positive if `b` points to the right of `a`, negative to its left, and zero if they're
// parallel.
pub spec fn turn(a: Arrow, b: Arrow) -> Int { a.x * b.y - a.y * b.x }

// This is positive for a point to the right of the line, negative to its left, and zero on it.
pub spec fn offset(line: Line, point: Point) -> Int {
  turn(arrow(line.from, line.to), arrow(line.from, point))
}

// One group of points is all on the line's right, and the other all on its left. Either may touch
// it.
pub spec fn divides(line: Line, right: [Point], left: [Point]) -> Bool {
  line.from != line.to
    and (every point in right { offset(line, point) >= 0 })
    and (every point in left { offset(line, point) <= 0 })
}

// A straight line can be drawn between the two groups. So the shapes that they span may touch, but
// neither reaches inside the other.
pub spec fn are_separated(a: [Point], b: [Point]) -> Bool {
  any line: Line { divides(line, a, b) or divides(line, b, a) }
}

pub spec fn wall_from(corners: [Point], index: Int) -> Line {
  require 0 <= index < corners.size

  Line { from: corners[index], to: corners[if index == corners.size - 1 { 0 } else { index + 1 }] }
}

// The whole shape is on the right of each wall, and it's flat only if it has just two corners.
pub spec fn is_convex(corners: [Point]) -> Bool {
  corners.size >= 2
    and every index in 0..corners.size { bounds(wall_from(corners, index), corners) }
}

spec fn bounds(wall: Line, corners: [Point]) -> Bool {
  wall.from != wall.to
    and (every corner in corners { offset(wall, corner) >= 0 })
    and (corners.size == 2 or any corner in corners { offset(wall, corner) > 0 })
}

pub spec fn has_dividing_wall(a: [Point], b: [Point]) -> Bool {
  any index in 0..a.size { divides(wall_from(a, index), a, b) }
}

// The point is neither inside the shape that the corners span, nor on its edge.
pub spec fn is_outside(point: Point, corners: [Point]) -> Bool {
  any line: Line { shuts_out(line, point, corners) }
}

pub spec fn shuts_out(line: Line, point: Point, corners: [Point]) -> Bool {
  offset(line, point) < 0 and every corner in corners { offset(line, corner) >= 0 }
}

pub spec fn is_beyond_a_wall(point: Point, corners: [Point]) -> Bool {
  any index in 0..corners.size { offset(wall_from(corners, index), point) < 0 }
}

// Each line has one end on either side of the other.
pub spec fn cut_across(a: Line, b: Line) -> Bool { straddles(a, b) and straddles(b, a) }

spec fn straddles(a: Line, b: Line) -> Bool {
  offset(b, a.from) < 0 < offset(b, a.to) or offset(b, a.to) < 0 < offset(b, a.from)
}

// Neither line has an end on the other, however far that's extended. So they can't merely touch.
pub spec fn are_askew(a: Line, b: Line) -> Bool {
  offset(a, b.from) != 0
    and offset(a, b.to) != 0
    and offset(b, a.from) != 0
    and offset(b, a.to) != 0
}

// Some point of the line, other than its start, is in the box from `low` to `high` or on its edge.
pub spec fn meets_box(line: Line, low: Point, high: Point) -> Bool {
  any whole: Int {
    any part: Int { is_in_box_at(line, part, whole, low, high) }
  }
}

// This is about the point that's `part / whole` of the way along the line.
pub spec fn is_in_box_at(line: Line, part: Int, whole: Int, low: Point, high: Point) -> Bool {
  way = arrow(line.from, line.to)
  0 < part <= whole
    and (low.x - line.from.x) * whole <= way.x * part <= (high.x - line.from.x) * whole
    and (low.y - line.from.y) * whole <= way.y * part <= (high.y - line.from.y) * whole
}
