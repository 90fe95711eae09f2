// The gear that the player can spend on the camp, and the ground that a piece takes up.
import json { Json }
import ./geometry { Outline, Point }
import ./grid { cell_size }
import ./tents { Column, Row }

pub table Kind | label: Str {
  stake        | "storm stake"
  board        | "board"
  windbreak    | "windbreak"
}

pub Kind is Json

// The grid point is where a stake goes, or the northwest corner of a board or a windbreak. Those
// run east from it, or south if they're turned.
pub data Placing is Json { kind: Kind, column: Column, row: Row, is_turned: Bool = false }

// A stake's outline is its head, which is 10 cm across. That overlaps whatever the stake's point
// touches and nothing else, so all three kinds keep the same rule as a tent: no overlapping.
pub type Piece { pub readonly kind: Kind, pub readonly outline: Outline }

// A board's or a windbreak's size, in cells.
fn strip_size(is_turned: Bool) -> (Int, Int) {
  if is_turned { (1, 4) } else { (4, 1) }
}

// The placing whose middle is nearest to a spot in the field, and isn't over the fence.
pub fn Placing.near(kind: Kind, spot: Point, is_turned: Bool) -> Placing {
  (across, down) = if kind == :stake { (0, 0) } else { strip_size(is_turned) }
  Placing {
    kind,
    column: nearest_start(spot.x, across).clamp(0, grid.columns - across),
    row: nearest_start(spot.y, down).clamp(0, grid.rows - down),
    is_turned: is_turned and kind != :stake,
  }
}

// The grid line from which this many cells have their middle nearest to `middle`.
fn nearest_start(middle: Int, cells: Int) -> Int {
  (middle + (1 - cells) * cell_size / 2).floor_div(cell_size)
}

pub fn Piece.new(placing: Placing) -> Piece {
  corner = Point(placing.column * cell_size, placing.row * cell_size)
  if placing.kind == :stake {
    return Piece { kind: :stake, outline: geometry.square(corner, 1) }
  }

  (across, down) = strip_size(placing.is_turned)
  far_corner = Point(corner.x + across * cell_size, corner.y + down * cell_size)
  Piece { kind: placing.kind, outline: geometry.rectangle(corner, far_corner) }
}
