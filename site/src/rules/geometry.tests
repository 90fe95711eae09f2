type Near = Int where -6 <= it <= 6

fn diamond() -> Outline {
  Outline([Point(0, -4), Point(4, 0), Point(0, 4), Point(-4, 0)])
}

fn line(x1: Coordinate, y1: Coordinate, x2: Coordinate, y2: Coordinate) -> Line {
  Line { from: Point(x1, y1), to: Point(x2, y2) }
}

test "lines cross only between their ends" {
  expect line(0, 0, 4, 4).crosses(line(0, 4, 4, 0))
  expect not line(0, 0, 1, 1).crosses(line(0, 4, 4, 0))
  expect not line(0, 4, 4, 0).crosses(line(0, 0, 1, 1))
  expect not line(0, 0, 4, 0).crosses(line(0, 1, 4, 1))
}

test "an outline covers its inside and its edge" (x: Near, y: Near) {
  expect diamond().covers(Point(x, y)) == (x.abs() + y.abs() <= 4)
}

test "outlines may touch, but not overlap or hold one another" {
  expect diamond().is_clear_of(square(Point(3, 3), 1))
  expect not diamond().is_clear_of(square(Point(2, 3), 1))
  expect not diamond().is_clear_of(square(Point(0, 0), 1))
  expect not diamond().is_clear_of(square(Point(0, 0), 9))
  expect not diamond().is_clear_of(diamond())
}

test "a line is clear just when no point along it is inside" (
  x1: Near,
  y1: Near,
  x2: Near,
  y2: Near,
) {
  if (x1, y1) == (x2, y2) { return }
  parts = 1000
  var goes_inside = false
  for part in 0..=parts {
    (x, y) = (x1 * parts + (x2 - x1) * part, y1 * parts + (y2 - y1) * part)
    if x.abs() + y.abs() < 4 * parts { goes_inside = true }
  }

  expect diamond().is_clear_of(line(x1, y1, x2, y2).outline()) == not goes_inside
}

test "a line misses a box just when no point after its start is in it or on its edge" {
  // No line is over six long each way, so wherever one leaves the box is a whole number of parts.
  parts = 60
  spots = List.filled_by(7 * 6, index => Point(index % 7 - 1, index / 7 - 2))
  high = each(Point(4, 1), Point(1, 2))
  for from in spots {
    for to in spots.filter(spot => spot != from) {
      var touches = false
      for part in 1..=parts {
        (x, y) = (from.x * parts + (to.x - from.x) * part, from.y * parts + (to.y - from.y) * part)
        if 0 <= x <= high.x * parts and 0 <= y <= high.y * parts { touches = true }
      }

      expect Line { from, to }.misses_box(Point(0, 0), high) == not touches
    }
  }
}
