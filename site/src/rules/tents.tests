test "a tent turns clockwise, and its door goes with it" {
  tent = Tent(:ridge, Placement { column: 10, row: 5, turns: 1 })
  expect tent.outline.corners == [Point(120, 40), Point(120, 70), Point(80, 70), Point(80, 40)]
  expect tent.doorstep() == grid.cell_at(7, 5)
}

test "every tent is convex, and has its doorstep outside" (shape: Shape, turns: QuarterTurns) {
  tent = Tent(shape, Placement { column: 10, row: 10, turns })
  expect tent.outline.corners.all(corner => tent.outline.covers(corner))
  expect tent.outline.is_clear_of(geometry.square(tent.doormat, 5))
  expect not tent.outline.is_clear_of(geometry.square(tent.doormat, 6))
}

test "a tent may touch the fence, but not go into it" {
  expect Tent(:ridge, Placement { column: 1, row: 2 }).is_in_field()
  expect Tent(:ridge, Placement { column: 30, row: 20 }).is_in_field()
  (column, row) = each((0, 2), (1, 1), (31, 20), (30, 21))
  expect not Tent(:ridge, Placement { column, row }).is_in_field()
}

test "a tent turns on the spot" (cell: Cell, turns: QuarterTurns) {
  expect Tent(:bell, Placement.over(cell, turns)).outline.center() == grid.middle(cell)
}

test "a tent is moved inside the fence only if it isn't there" (
  shape: Shape,
  cell: Cell,
  turns: QuarterTurns,
) {
  moved = nearest_inside(shape, cell, turns)
  expect Tent(shape, Placement.over(moved, turns)).is_in_field()
  expect (moved == cell) == Tent(shape, Placement.over(cell, turns)).is_in_field()
}
