// If a line doesn't stay beyond one wall of a box, and doesn't have the whole box to one side of
// it, then some point of it is in that box.
part of plane

// A line and a box along one axis, measured from the line's start.
spec data Span { end: Int, near: Int, far: Int }

// The axis is flipped if need be, so that the line runs forward.
spec fn span(from: Int, to: Int, low: Int, high: Int) -> Span {
  if to >= from {
    Span { end: to - from, near: low - from, far: high - from }
  } else {
    Span { end: from - to, near: from - high, far: from - low }
  }
}

// The line is between the two walls at some point after its start.
spec fn Span.enters(self) -> Bool {
  @end >= 0 and @near <= @far and @end >= @near and (@far > 0 or @end <= @far)
}

spec fn Span.holds(self, part: Int, whole: Int) -> Bool {
  0 < part <= whole and @near * whole <= @end * part <= @far * whole
}

proof fn held_point_meets_box(line: Line, part: Int, whole: Int, low: Point, high: Point) {
  spec x = span(line.from.x, line.to.x, low.x, high.x)
  spec y = span(line.from.y, line.to.y, low.y, high.y)
  claim if x.holds(part, whole) and y.holds(part, whole) { meets_box(line, low, high) }

  if x.holds(part, whole) and y.holds(part, whole) {
    prove is_in_box_at(line, part, whole, low, high)
  }
}

pub proof fn box_is_met_or_passed(line: Line, low: Point, high: Point) {
  spec x = span(line.from.x, line.to.x, low.x, high.x)
  spec y = span(line.from.y, line.to.y, low.y, high.y)

  require x.enters() and y.enters()

  spec corners = [low, Point { x: high.x, y: low.y }, high, Point { x: low.x, y: high.y }]
  claim (every corner in corners { offset(line, corner) > 0 })
    or (every corner in corners { offset(line, corner) < 0 })
    or meets_box(line, low, high)

  if x.end * y.near <= y.end * x.far and y.end * x.near <= x.end * y.far {
    // The line ends in the box, or is in it as it reaches one of the far walls.
    held_point_meets_box(line, 1, 1, low, high)
    held_point_meets_box(line, x.far, x.end, low, high)
    held_point_meets_box(line, y.far, y.end, low, high)
  } else {
    prove (every corner in corners { offset(line, corner) > 0 })
      or (every corner in corners { offset(line, corner) < 0 })
  }
}
