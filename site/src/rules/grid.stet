// The field is a grid of half-meter cells. Tents and pegs go on the corners of the cells, while
// walkers and the wind move from one cell to the next.
import ./geometry { Outline, Point }

pub const columns = 32
pub const rows = 22
pub const cell_count = columns * rows
pub const cell_size = 10
pub const width = columns * cell_size
pub const height = rows * cell_size

// Cells are numbered row by row, from the top left.
pub type Cell = Int where 0 <= it < cell_count

pub type Offset = Int where -1 <= it <= 1
pub type Stride = Int where 10 <= it <= 14

// These are in clockwise order. A stride is the distance to the next cell that way.
pub table Heading | dx: Offset | dy: Offset | stride: Stride {
  north           | 0          | -1         | 10
  northeast       | 1          | -1         | 14
  east            | 1          | 0          | 10
  southeast       | 1          | 1          | 14
  south           | 0          | 1          | 10
  southwest       | -1         | 1          | 14
  west            | -1         | 0          | 10
  northwest       | -1         | -1         | 14
}

pub fn Heading.turned(self, eighths: Int) -> Heading {
  Heading.all[(Int(self) + eighths).floor_mod(8)]
}

pub fn cell_at(column: Int, row: Int) -> Cell? {
  if 0 <= column < columns and 0 <= row < rows { row * columns + column } else { none }
}

pub fn cell_under(point: Point) -> Cell? {
  cell_at(point.x.floor_div(cell_size), point.y.floor_div(cell_size))
}

// The cell under a point, or the nearest to one that's outside the fence.
pub fn nearest_cell(point: Point) -> Cell {
  point.y.clamp(0, height - 1) / cell_size * columns + point.x.clamp(0, width - 1) / cell_size
}

pub fn neighbor(cell: Cell, heading: Heading) -> Cell? {
  cell_at(cell % columns + heading.dx, cell / columns + heading.dy)
}

pub fn middle(cell: Cell) -> Point {
  Point(cell % columns * cell_size + 5, cell / columns * cell_size + 5)
}

// A walker stands just north or just south of a cell's middle, so that nobody ever stands exactly
// on a rope or steps exactly over a peg, where it would be unclear which ropes they had crossed.
// With both to choose from, they can pass a peg or a corner on either side.
pub type Side = north | south

// Stances are numbered cell by cell, with the northern one first.
pub const stance_count = 2 * cell_count
pub type Stance = Int where 0 <= it < stance_count

pub fn stance_in(cell: Cell, side: Side) -> Stance { 2 * cell + Int(side) }
pub fn cell_of(stance: Stance) -> Cell { stance / 2 }

pub fn side_of(stance: Stance) -> Side {
  if stance % 2 == 0 { :north } else { :south }
}

pub fn footing(stance: Stance) -> Point {
  spec cell = stance / 2
  claim result.x == cell % 32 * 10 + 5 and result.y == cell / 32 * 10 + 4 + stance % 2 * 2

  center = middle(cell_of(stance))
  Point(center.x, if side_of(stance) == :north { center.y - 1 } else { center.y + 1 })
}

// The point is on a corner of the grid, which may be outside the field.
pub spec fn is_aligned(point: Point) -> Bool { point.x % 10 == 0 and point.y % 10 == 0 }

// Whether four of the field's cells meet at this point.
pub fn is_grid_point(point: Point) -> Bool {
  0 < point.x < width
    and 0 < point.y < height
    and point.x % cell_size == 0
    and point.y % cell_size == 0
}

pub fn is_in_field(outline: Outline) -> Bool {
  (low, high) = (outline.low, outline.high)
  low.x >= 0 and low.y >= 0 and high.x <= width and high.y <= height
}

// Lists a square of points that includes every grid point within `radius` of the center.
pub fn points_near(center: Point, radius: u8) -> List<Point> {
  claim every point: Point {
    if is_near(center, radius, point) { result.has(point) }
  }

  (left, right) = (max(center.x - radius, 0), min(center.x + radius, width))
  (top, bottom) = (max(center.y - radius, 0), min(center.y + radius, height))
  var points = List<Point>()
  for row in top / cell_size..bottom / cell_size + 1 {
    for column in left / cell_size..right / cell_size + 1 {
      invariant every point: Point {
        is_done =
          point.y < row * cell_size or (point.y == row * cell_size and point.x < column * cell_size)
        if is_near(center, radius, point) and is_done { points.has(point) }
      }

      points.push(Point(column * cell_size, row * cell_size))
    }
  }

  points
}

pub spec fn is_near(center: Point, radius: u8, point: Point) -> Bool {
  is_grid_point(point)
    and (point.x - center.x).abs() <= radius
    and (point.y - center.y).abs() <= radius
}
