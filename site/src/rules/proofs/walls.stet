// If any line separates two convex shapes, then one of their own walls does (the separating axis
// theorem). So code that tries only the walls never sees an overlap that isn't there.
part of plane

spec fn direction(line: Line) -> Arrow { arrow(line.from, line.to) }
spec fn reversed(a: Arrow) -> Arrow { Arrow { x: -a.x, y: -a.y } }

spec fn previous(corners: [Point], index: Int) -> Int {
  if index == 0 { corners.size - 1 } else { index - 1 }
}

// No corner is on the left of the line that runs this way through `tip`.
spec fn rests_on(corners: [Point], tip: Point, way: Arrow) -> Bool {
  every corner in corners { turn(way, arrow(tip, corner)) >= 0 }
}

// The position of the corner that's furthest to the left of this way.
spec fn leftmost(corners: [Point], way: Arrow) -> Int {
  require corners.size > 0
  claim 0 <= result < corners.size and rests_on(corners, corners[result], way)

  last = corners.size - 1
  if last == 0 { return 0 }
  best = leftmost(corners[..last], way)
  if turn(way, arrow(corners[best], corners[last])) >= 0 { best } else { last }
}

proof fn turns_combine(first: Arrow, middle: Arrow, last: Arrow, probe: Arrow) {
  claim turn(first, last) * turn(middle, probe)
    == turn(middle, last) * turn(first, probe) + turn(first, middle) * turn(last, probe)
}

// A shape that rests on two lines through its tip rests on any line between them.
proof fn rests_between(corners: [Point], tip: Point, first: Arrow, middle: Arrow, last: Arrow) {
  require rests_on(corners, tip, first) and rests_on(corners, tip, last)
  require turn(first, last) > 0 and turn(first, middle) >= 0 and turn(middle, last) >= 0
  claim rests_on(corners, tip, middle)

  prove every corner in corners { turn(middle, arrow(tip, corner)) >= 0 } by {
    right_of_both(first, middle, last, arrow(tip, corner))
  }
}

proof fn right_of_both(first: Arrow, middle: Arrow, last: Arrow, probe: Arrow) {
  require turn(first, last) > 0 and turn(first, middle) >= 0 and turn(middle, last) >= 0
  claim if turn(first, probe) >= 0 and turn(last, probe) >= 0 { turn(middle, probe) >= 0 }

  turns_combine(first, middle, last, probe)
}

proof fn right_of_either(first: Arrow, middle: Arrow, last: Arrow, probe: Arrow) {
  require turn(first, last) >= 0 and turn(first, middle) > 0 and turn(middle, last) > 0
  require turn(middle, probe) >= 0
  claim turn(first, probe) >= 0 or turn(last, probe) >= 0

  turns_combine(first, middle, last, probe)
}

// Parallel arrows have the same sides if they point the same way, and opposite sides if they don't.
proof fn parallel_sides(way: Arrow, other: Arrow, probe: Arrow) {
  require (way.x != 0 or way.y != 0) and turn(way, other) == 0
  claim if dot(way, other) > 0 and turn(way, probe) < 0 { turn(other, probe) < 0 }
  claim if dot(way, other) >= 0 and turn(way, probe) <= 0 { turn(other, probe) <= 0 }
  claim if dot(way, other) <= 0 and turn(way, probe) >= 0 { turn(other, probe) <= 0 }

  prove dot(way, way) > 0
  prove dot(way, way) * turn(other, probe)
    == dot(way, other) * turn(way, probe) - turn(way, other) * dot(way, probe)
  prove dot(way, way) * turn(other, probe) == dot(way, other) * turn(way, probe)
}

// A wall through the tip that's parallel to the line has the same left side, or else the shape is
// flat.
proof fn parallel_wall(corners: [Point], wall: Line, tip: Point, way: Arrow) {
  require bounds(wall, corners) and (tip == wall.from or tip == wall.to)
  require rests_on(corners, tip, way)
  require (way.x != 0 or way.y != 0) and turn(way, direction(wall)) == 0
  claim dot(way, direction(wall)) > 0 or corners.size == 2

  if dot(way, direction(wall)) <= 0 {
    prove every corner in corners { offset(wall, corner) <= 0 } by {
      parallel_sides(way, direction(wall), arrow(tip, corner))
    }
  }
}

proof fn offset_from_either_end(wall: Line, tip: Point, point: Point) {
  require tip == wall.from or tip == wall.to
  claim offset(wall, point) == turn(direction(wall), arrow(tip, point))
}

// A wall through one shape's tip divides the two, if the other rests on a parallel line beyond it.
proof fn wall_divides(a: [Point], b: [Point], index: Int, tip: Point, far_tip: Point) {
  require is_convex(a) and 0 <= index < a.size

  spec wall = wall_from(a, index)

  require tip == wall.from or tip == wall.to
  require rests_on(b, far_tip, reversed(direction(wall)))
  require turn(direction(wall), arrow(far_tip, tip)) >= 0

  claim has_dividing_wall(a, b)

  prove every point in b { offset(wall, point) <= 0 } by {
    offset_from_either_end(wall, tip, point)
    prove turn(reversed(direction(wall)), arrow(far_tip, point)) >= 0
  }
}

// Both walls at this corner bend away from the line, so that the shape comes to a point on it.
spec fn is_pointed(corners: [Point], index: Int, way: Arrow) -> Bool {
  require 0 <= index < corners.size

  turn(direction(wall_from(corners, previous(corners, index))), way) > 0
    and turn(way, direction(wall_from(corners, index))) > 0
}

proof fn flush_wall_divides(a: [Point], b: [Point], index: Int, tip: Point, way: Arrow) {
  require is_convex(a) and 0 <= index < a.size

  spec wall = wall_from(a, index)

  require tip == wall.from or tip == wall.to
  require (way.x != 0 or way.y != 0) and turn(way, direction(wall)) == 0
  require dot(way, direction(wall)) >= 0
  require every point in b { turn(way, arrow(tip, point)) <= 0 }

  claim has_dividing_wall(a, b)

  prove every point in b { offset(wall, point) <= 0 } by {
    offset_from_either_end(wall, tip, point)
    parallel_sides(way, direction(wall), arrow(tip, point))
  }
}

// Where a shape rests on a line, it either comes to a point or has a wall along that line.
proof fn pointed_or_flush(a: [Point], b: [Point], index: Int, way: Arrow) {
  require is_convex(a) and 0 <= index < a.size and (way.x != 0 or way.y != 0)
  require rests_on(a, a[index], way)
  require every point in b { turn(way, arrow(a[index], point)) <= 0 }
  claim is_pointed(a, index, way) or has_dividing_wall(a, b)

  before = previous(a, index)
  (inward, outward) = (wall_from(a, before), wall_from(a, index))
  if turn(way, direction(inward)) == 0 {
    parallel_wall(a, inward, a[index], way)
    if dot(way, direction(inward)) >= 0 { flush_wall_divides(a, b, before, a[index], way) }
  }

  if turn(way, direction(outward)) == 0 {
    parallel_wall(a, outward, a[index], way)
    if dot(way, direction(outward)) >= 0 { flush_wall_divides(a, b, index, a[index], way) }
  }
}

// Two shapes point at each other across a line. Swing that line each way until it's parallel to a
// wall at one of the tips. It can't close the gap both ways, so one of those walls divides them.
proof fn swing_to_a_wall(a: [Point], b: [Point], i: Int, j: Int, way: Arrow) {
  require is_convex(a) and is_convex(b) and 0 <= i < a.size and 0 <= j < b.size
  require rests_on(a, a[i], way) and rests_on(b, b[j], reversed(way))
  require is_pointed(a, i, way) and is_pointed(b, j, reversed(way))
  require turn(way, arrow(b[j], a[i])) >= 0
  claim has_dividing_wall(a, b) or has_dividing_wall(b, a)

  (a_in, a_out) = (direction(wall_from(a, previous(a, i))), direction(wall_from(a, i)))
  (b_in, b_out) = (direction(wall_from(b, previous(b, j))), direction(wall_from(b, j)))
  first = if turn(reversed(b_in), a_in) >= 0 { a_in } else { reversed(b_in) }
  last = if turn(a_out, reversed(b_out)) >= 0 { a_out } else { reversed(b_out) }
  nearer_walls(a, b, i, j, way)
  nearer_walls(b, a, j, i, reversed(way))
  right_of_either(first, way, last, arrow(b[j], a[i]))
}

// If the swinging line meets a wall of the first shape before one of the second, the second still
// rests on it.
proof fn nearer_walls(a: [Point], b: [Point], i: Int, j: Int, way: Arrow) {
  require is_convex(a) and is_convex(b) and 0 <= i < a.size and 0 <= j < b.size
  require rests_on(b, b[j], reversed(way))
  require is_pointed(a, i, way) and is_pointed(b, j, reversed(way))

  spec a_in = direction(wall_from(a, previous(a, i)))
  spec a_out = direction(wall_from(a, i))
  spec b_in = direction(wall_from(b, previous(b, j)))
  spec b_out = direction(wall_from(b, j))
  spec gap = arrow(b[j], a[i])
  claim turn(a_in, a_out) >= 0
  claim if turn(reversed(b_in), a_in) >= 0 {
    turn(reversed(a_in), b_out) >= 0 and (turn(a_in, gap) < 0 or has_dividing_wall(a, b))
  }

  claim if turn(a_out, reversed(b_out)) >= 0 { turn(a_out, gap) < 0 or has_dividing_wall(a, b) }

  rests_on_own_walls(a, i)
  if turn(reversed(b_in), a_in) >= 0 {
    rests_between(b, b[j], b_in, reversed(a_in), reversed(way))
    if turn(a_in, gap) >= 0 { wall_divides(a, b, previous(a, i), a[i], b[j]) }
  }

  if turn(a_out, reversed(b_out)) >= 0 {
    rests_between(b, b[j], reversed(way), reversed(a_out), b_out)
    if turn(a_out, gap) >= 0 { wall_divides(a, b, i, a[i], b[j]) }
  }
}

proof fn rests_on_own_walls(corners: [Point], index: Int) {
  require is_convex(corners) and 0 <= index < corners.size

  spec inward = wall_from(corners, previous(corners, index))
  spec outward = wall_from(corners, index)
  claim rests_on(corners, corners[index], direction(inward))
  claim rests_on(corners, corners[index], direction(outward))
  claim turn(direction(inward), direction(outward)) >= 0

  prove bounds(inward, corners) and bounds(outward, corners)
  prove every corner in corners { turn(direction(inward), arrow(corners[index], corner)) >= 0 } by {
    offset_from_either_end(inward, corners[index], corner)
  }
}

proof fn some_wall_divides(line: Line, a: [Point], b: [Point]) {
  require is_convex(a) and is_convex(b) and divides(line, a, b)
  claim has_dividing_wall(a, b) or has_dividing_wall(b, a)

  way = direction(line)
  (i, j) = (leftmost(a, way), leftmost(b, reversed(way)))
  prove offset(line, a[i]) >= 0 and offset(line, b[j]) <= 0
  pointed_or_flush(a, b, i, way)
  pointed_or_flush(b, a, j, reversed(way))
  if is_pointed(a, i, way) and is_pointed(b, j, reversed(way)) { swing_to_a_wall(a, b, i, j, way) }
}

pub proof fn walls_are_enough(a: [Point], b: [Point]) {
  require is_convex(a) and is_convex(b)
  claim are_separated(a, b) == (has_dividing_wall(a, b) or has_dividing_wall(b, a))

  prove every line: Line {
    if divides(line, a, b) or divides(line, b, a) {
      has_dividing_wall(a, b) or has_dividing_wall(b, a)
    }
  } by {
    if divides(line, a, b) { some_wall_divides(line, a, b) } else { some_wall_divides(line, b, a) }
  }
}

proof fn some_wall_shuts_out(line: Line, point: Point, corners: [Point]) {
  require is_convex(corners) and corners.size > 2 and shuts_out(line, point, corners)
  claim is_beyond_a_wall(point, corners)

  way = direction(line)
  index = leftmost(corners, way)
  tip = corners[index]
  (inward, outward) = (wall_from(corners, previous(corners, index)), wall_from(corners, index))
  prove turn(way, arrow(tip, point)) < 0
  offset_from_either_end(inward, tip, point)
  if turn(way, direction(inward)) == 0 {
    parallel_wall(corners, inward, tip, way)
    parallel_sides(way, direction(inward), arrow(tip, point))
  } else if turn(way, direction(outward)) == 0 {
    parallel_wall(corners, outward, tip, way)
    parallel_sides(way, direction(outward), arrow(tip, point))
  } else {
    tip_has_width(corners, index, way)
    right_of_both(direction(inward), way, direction(outward), arrow(tip, point))
  }
}

// The two walls at a tip don't double back on each other, unless the shape is flat.
proof fn tip_has_width(corners: [Point], index: Int, way: Arrow) {
  require is_convex(corners) and corners.size > 2 and 0 <= index < corners.size
  require is_pointed(corners, index, way)

  spec inward = direction(wall_from(corners, previous(corners, index)))
  spec outward = wall_from(corners, index)
  claim turn(inward, direction(outward)) > 0

  rests_on_own_walls(corners, index)
  if turn(inward, direction(outward)) == 0 {
    prove every corner in corners { offset(outward, corner) <= 0 } by {
      prove turn(inward, arrow(corners[index], corner)) >= 0
      turns_combine(inward, way, direction(outward), arrow(corners[index], corner))
    }
  }
}

pub proof fn walls_shut_out(point: Point, corners: [Point]) {
  require is_convex(corners)
  claim if corners.size > 2 {
    is_outside(point, corners) == is_beyond_a_wall(point, corners)
  }

  prove every line: Line {
    if corners.size > 2 and shuts_out(line, point, corners) { is_beyond_a_wall(point, corners) }
  } by {
    some_wall_shuts_out(line, point, corners)
  }
}
