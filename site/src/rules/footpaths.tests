import ./field { Field, Tree }

fn ways_from(cell: Cell, trees: List<Tree> = []) -> List<(Int, Int)> {
  steps = open_steps(Site { field: Field(Point(105, 195), trees: trees) }, [])
  steps.filter(step => step.from == cell).map(step => (Int(step.to), Int(step.length))).sorted()
}

test "an empty field has every step, each way, right into its corners" {
  (across, down, diagonal) = (31 * 22, 32 * 21, 2 * 31 * 21)
  expect open_steps(Site { field: Field(Point(105, 195)) }, []).size
    == 2 * (across + down + diagonal)
  expect ways_from(0) == [(1, 10), (32, 10), (33, 14)]
  expect ways_from(703) == [(670, 14), (671, 10), (702, 10)]
}

test "a walker, who keeps just north of a cell's middle, can cut only a tree's northern corners" {
  // The tree covers cells 33, 34, 65 and 66.
  expect ways_from(32, trees: [Tree(Point(20, 20))]) == [(0, 10), (1, 14), (64, 10)]
  expect ways_from(64, trees: [Tree(Point(20, 20))]) == [(32, 10), (96, 10)]
}
