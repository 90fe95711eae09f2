test "a step doesn't wrap round the edge of the field" {
  expect neighbor(31, :east) is none
  expect neighbor(32, :west) is none
  expect neighbor(5, :north) is none
  expect neighbor(cell_count - 1, :south) is none
  expect neighbor(0, :southeast) == 33
}

test "a step can be taken back" (cell: Cell, heading: Heading) {
  next = neighbor(cell, heading) else return
  expect neighbor(next, heading.turned(4)) == cell
}

test "a walker stands in their own cell" (cell: Cell, side: Side) {
  expect cell_under(footing(stance_in(cell, side))) == cell
}

expect cell_under(Point(-1, 5)) is none

test "the nearest cell to a point is the one under it, or else one along the fence" (cell: Cell) {
  spot = middle(cell)
  expect nearest_cell(spot) == cell
  expect nearest_cell(Point(-1, spot.y)) == cell_at(0, cell / columns)
  expect nearest_cell(Point(spot.x, height)) == cell_at(cell % columns, rows - 1)
}

expect [Point(-500, -500), Point(width, 500)].map(nearest_cell) == [0, cell_count - 1]

test "no rope between two grid points runs under a walker's feet" {
  // Every cell is alike, and a rope spans at most four of them.
  for from in points_near(Point(100, 100), 40) {
    for to in points_near(from, 40).filter(point => point != from) {
      for side in Side.all {
        expect geometry.Line { from, to }.side(footing(stance_in(10 * columns + 10, side))) != 0
      }
    }
  }
}
