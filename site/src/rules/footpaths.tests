import ./field { Field, Tree }
import ./grid { Cell, Side }

// Lists the cell that each step ends in, and its length.
fn ways_from(cell: Cell, side: Side, trees: List<Tree> = []) -> List<(Int, Int)> {
  steps = open_steps(Site { field: Field(Point(105, 195), trees: trees) }, [])
  from_here = steps.filter(step => step.from == grid.stance_in(cell, side))
  from_here.map(step => (Int(grid.cell_of(step.to)), Int(step.length))).sorted()
}

test "an empty field has every step, each way, right into its corners" {
  (across, down, diagonal, shuffles) = (31 * 22, 32 * 21, 2 * 31 * 21, 32 * 22)
  expect open_steps(Site { field: Field(Point(105, 195)) }, []).size
    == 2 * (2 * (across + down + diagonal) + shuffles)
  side = each(Side.all)
  expect ways_from(0, side) == [(0, 2), (1, 10), (32, 10), (33, 14)]
  expect ways_from(703, side) == [(670, 14), (671, 10), (702, 10), (703, 2)]
}

test "a walker can cut a tree's corner from the side of the cell that's away from it" {
  // The tree covers cells 33, 34, 65 and 66.
  trees: List<Tree> = [Tree(Point(20, 20))]
  expect ways_from(32, :north, trees: trees) == [(0, 10), (1, 14), (32, 2), (64, 10)]
  expect ways_from(32, :south, trees: trees) == [(0, 10), (32, 2), (64, 10)]
  expect ways_from(64, :north, trees: trees) == [(32, 10), (64, 2), (96, 10)]
  expect ways_from(64, :south, trees: trees) == [(32, 10), (64, 2), (96, 10), (97, 14)]
}
