test "a tent turns clockwise, and its door goes with it" {
  tent = Tent(:ridge, Placement { column: 10, row: 5, turns: 1 })
  expect tent.outline.corners == [Point(120, 40), Point(120, 70), Point(80, 70), Point(80, 40)]
  expect tent.doorstep() == grid.cell_at(7, 5)
}

test "every tent is convex, and has its doorstep outside" (shape: Shape, turns: QuarterTurns) {
  tent = Tent(shape, Placement { column: 10, row: 10, turns })
  expect tent.outline.corners.all(corner => tent.outline.covers(corner))
  expect tent.outline.is_clear_of(geometry.square(tent.doormat, 5))
  expect not tent.outline.is_clear_of(geometry.square(tent.doormat, 6))
}

test "a tent may touch the fence, but not go into it" {
  expect grid.is_in_field(Tent(:ridge, Placement { column: 1, row: 2 }).outline)
  expect grid.is_in_field(Tent(:ridge, Placement { column: 30, row: 20 }).outline)
  (column, row) = each((0, 2), (1, 1), (31, 20), (30, 21))
  expect not grid.is_in_field(Tent(:ridge, Placement { column, row }).outline)
}

test "a tent turns on the spot" (cell: Cell, turns: QuarterTurns) {
  expect Tent(:bell, Placement.over(cell, turns)).outline.center() == grid.middle(cell)
}

test "a tent is moved inside the fence only if it isn't there" (
  shape: Shape,
  cell: Cell,
  turns: QuarterTurns,
) {
  moved = nearest_inside(shape, cell, turns)
  expect grid.is_in_field(Tent(shape, Placement.over(moved, turns)).outline)
  expect (moved == cell) == grid.is_in_field(Tent(shape, Placement.over(cell, turns)).outline)
}

// A shape's corners, and its width, depth and area in cells.
fn measure(shape: Shape) -> (Int, Int, Int, Int) {
  outline = Tent(shape, Placement { column: 10, row: 10 }).outline
  corners = outline.corners
  var twice_area = 0
  for index, corner in corners {
    next = corners[(index + 1) % corners.size]
    twice_area += corner.x * next.y - next.x * corner.y
  }

  (low, high) = (outline.low, outline.high)
  (corners.size, (high.x - low.x) / 10, (high.y - low.y) / 10, twice_area / 200)
}

test measure {
  :wedge   => (4, 3, 4, 8)
  :pyramid => (4, 3, 3, 9)
  :ridge   => (4, 3, 4, 12)
  :dome    => (6, 5, 4, 16)
  :tunnel  => (6, 3, 6, 18)
  :bell    => (8, 7, 7, 41)
}

test "every tent is the same on both sides of its door, whichever way that faces" {
  (turns, dx, dy) = each((0, 0, 1), (1, -1, 0), (2, 0, -1), (3, 1, 0))
  for shape in Shape.all {
    tent = Tent(shape, Placement { column: 10, row: 10, turns })
    (center, mat) = (tent.outline.center(), tent.doormat)
    expect ((mat.x - center.x).clamp(-1, 1), (mat.y - center.y).clamp(-1, 1)) == (dx, dy)
    for corner in tent.outline.corners {
      mirrored = if dx == 0 {
        Point(2 * mat.x - corner.x, corner.y)
      } else {
        Point(corner.x, 2 * mat.y - corner.y)
      }

      expect tent.outline.corners.has(mirrored)
    }
  }
}
