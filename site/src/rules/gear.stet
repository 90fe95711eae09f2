// The gear that the player can spend on the camp, and the ground that a piece takes up.
import json { Json }
import ./geometry { Outline, Point }
import ./grid { cell_size }
import ./tents { Column, Row }

pub table Kind | label: Str {
  stake        | "storm stake"
  board        | "board"
  windbreak    | "windbreak"
}

pub Kind is Json

// The grid point is where a stake goes, or the northwest corner of a board or a windbreak. Those
// run east from it, or south if they're turned.
pub data Placing is Json { kind: Kind, column: Column, row: Row, is_turned: Bool = false }

// A stake's outline is its head, which is 10 cm across. That overlaps whatever the stake's point
// touches and nothing else, so all three kinds keep the same rule as a tent: no overlapping.
pub type Piece { pub readonly kind: Kind, pub readonly outline: Outline }

pub fn Piece.new(placing: Placing) -> Piece {
  corner = Point(placing.column * cell_size, placing.row * cell_size)
  if placing.kind == :stake {
    return Piece { kind: :stake, outline: geometry.square(corner, 1) }
  }

  (across, down) = if placing.is_turned { (1, 4) } else { (4, 1) }
  far_corner = Point(corner.x + across * cell_size, corner.y + down * cell_size)
  Piece { kind: placing.kind, outline: geometry.rectangle(corner, far_corner) }
}
