test "a step doesn't wrap round the edge of the field" {
  expect neighbor(31, :east) is none
  expect neighbor(32, :west) is none
  expect neighbor(5, :north) is none
  expect neighbor(cell_count - 1, :south) is none
  expect neighbor(0, :southeast) == 33
}

test "a step can be taken back" (cell: Cell, heading: Heading) {
  next = neighbor(cell, heading) else return
  expect neighbor(next, heading.turned(4)) == cell
}

test "a walker stands in their own cell" (cell: Cell) { expect cell_under(footing(cell)) == cell }

expect cell_under(Point(-1, 5)) is none
