// The shapes of tent, and the ground that one takes up once it's placed.
import json { Json }
import ./geometry { Outline, Point }
import ./grid { Cell, cell_size }
import ./plane

pub table Shape | label: Str {
  wedge         | "wedge"
  pyramid       | "pyramid tent"
  ridge         | "ridge tent"
  dome          | "dome"
  tunnel        | "tunnel tent"
  bell          | "bell tent"
}

// A shape's corners, in cells, with its door to the south. Each corner has one rope.
fn Shape.floor_plan(self) -> List<(Int, Int)> {
  match self {
    :wedge => [(0, -2), (1, -2), (2, 2), (-1, 2)]
    :pyramid => [(-1, -1), (2, -1), (2, 2), (-1, 2)]
    :ridge => [(-1, -2), (2, -2), (2, 2), (-1, 2)]
    :dome => [(-1, -2), (2, -2), (3, 0), (2, 2), (-1, 2), (-2, 0)]
    :tunnel => [(-1, -3), (2, -3), (2, 0), (2, 3), (-1, 3), (-1, 0)]
    :bell => [(-1, -3), (2, -3), (4, -1), (4, 2), (2, 4), (-1, 4), (-3, 2), (-3, -1)]
  }
}

pub type Column = Int where 0 <= it <= grid.columns
pub type Row = Int where 0 <= it <= grid.rows
pub type QuarterTurns = Int where 0 <= it <= 3

pub data Placement is Json { column: Column, row: Row, turns: QuarterTurns = 0 }

// The placement that puts a tent's middle over this cell, so that it turns on the spot.
pub fn Placement.over(cell: Cell, turns: QuarterTurns) -> Placement {
  column = cell % grid.columns + (if turns is 1 | 2 { 1 } else { 0 })
  row = cell / grid.columns + (if turns is 2 | 3 { 1 } else { 0 })
  Placement { column, row, turns }
}

// Turns a point of the floor plan clockwise, and moves it into place.
fn Placement.locate(self, x: Int, y: Int) -> Point {
  (right, down) = match @turns {
    0 => (x, y)
    1 => (-y, x)
    2 => (-x, -y)
    3 => (y, -x)
  }

  Point(@column * cell_size + right, @row * cell_size + down)
}

// `entrance` is the middle of the cell just inside the door, and `doormat` of the one just outside.
pub type Tent {
  pub readonly shape: Shape,
  pub readonly outline: Outline,
  pub readonly entrance: Point,
  pub readonly doormat: Point,
}
  claim @outline.corners.size > 2
  claim every corner in @outline.corners { grid.is_aligned(corner) }
  claim @entrance.x.floor_mod(10) == 5 and @entrance.y.floor_mod(10) == 5
  claim ((@doormat.x - @entrance.x).abs(), (@doormat.y - @entrance.y).abs()) is (10, 0) | (0, 10)
  claim is_well_inside(@entrance, @outline.corners)

// There's at least 5 cm of floor to the north and the south of the point.
pub spec fn is_well_inside(point: Point, corners: [Point]) -> Bool {
  every index in 0..corners.size {
    wall = plane.wall_from(corners, index)
    plane.offset(wall, point) >= (wall.to.x - wall.from.x).abs()
  }
}

pub fn Tent.new(shape: Shape, placement: Placement) -> Tent {
  plan = shape.floor_plan()
  corners = plan.map(((x, y)) => placement.locate(x * cell_size, y * cell_size))
  front = plan.map(corner => corner.1).max() else panic("every shape has corners")
  entrance = placement.locate(cell_size / 2, front * cell_size - cell_size / 2)
  doormat = placement.locate(cell_size / 2, front * cell_size + cell_size / 2)
  prove plane.is_convex(corners) by {
    cases shape
    cases placement.turns
  }

  prove every index in 0..corners.size {
    wall = plane.wall_from(corners, index)
    plane.offset(wall, entrance) >= (wall.to.x - wall.from.x).abs()
  } by {
    cases shape
    cases placement.turns
    cases index
  }

  Tent { shape, outline: Outline(corners), entrance, doormat }
}

// This is none if the door opens onto the fence.
pub fn Tent.doorstep(self) -> Cell? {
  claim (result is none) == not (0 <= @doormat.x < 320 and 0 <= @doormat.y < 220)
  claim if result is some(cell) {
    cell % 32 == @doormat.x / 10 and cell / 32 == @doormat.y / 10
  }

  grid.cell_under(@doormat)
}

// The cell nearest to this one over which the tent is all inside the fence.
pub fn nearest_inside(shape: Shape, cell: Cell, turns: QuarterTurns) -> Cell {
  outline = Tent(shape, Placement.over(cell, turns)).outline
  right = max(-outline.low.x, 0) - max(outline.high.x - grid.width, 0)
  down = max(-outline.low.y, 0) - max(outline.high.y - grid.height, 0)
  cell + right / cell_size + down / cell_size * grid.columns
}
