// The gear that the player can spend on the camp, and the ground that a piece takes up.
import json { Json }
import ./geometry { Line, Outline, Point, distance_squared }
import ./grid { cell_size }
import ./plane
import ./tents { Column, Row }

pub table Kind | label: Str {
  stake        | "storm stake"
  board        | "board"
  windbreak    | "windbreak"
}

pub Kind is Json

// The grid point is where a stake goes, or the northwest corner of a board or a windbreak. Those
// run east from it, or south if they're turned.
pub data Placing is Json { kind: Kind, column: Column, row: Row, is_turned: Bool = false }

// A stake's outline is its head, which is 10 cm across. That overlaps whatever the stake's point
// touches and nothing else, so all three kinds keep the same rule as a tent: no overlapping.
pub type Piece { pub readonly kind: Kind, pub readonly outline: Outline }
  claim is_upright_box(@outline)
  claim (@kind, @outline.high.x - @outline.low.x, @outline.high.y - @outline.low.y) is (
    :stake,
    2,
    2,
  )
    | (:board | :windbreak, 40, 10)
    | (:board | :windbreak, 10, 40)

spec fn is_upright_box(outline: Outline) -> Bool {
  (low, high) = (outline.low, outline.high)
  outline.corners == [low, Point(high.x, low.y), high, Point(low.x, high.y)]
}

// Whatever keeps off a stake's head doesn't touch its point.
pub proof fn head_guards_point(stake: Piece, corners: [Point]) {
  require stake.kind == :stake

  spec (head, spot) = (stake.outline.corners, stake.outline.center())
  claim if plane.are_separated(corners, head) or plane.are_separated(head, corners) {
    plane.is_outside(spot, corners)
  }

  prove every line: Line {
    if plane.divides(line, corners, head) or plane.divides(line, head, corners) {
      plane.is_outside(spot, corners)
    }
  } by {
    // The point is halfway between each pair of opposite corners, so it can't be on the line.
    prove plane.offset(line, head[0]) + plane.offset(line, head[2]) == 2 * plane.offset(line, spot)
    prove plane.offset(line, head[1]) + plane.offset(line, head[3]) == 2 * plane.offset(line, spot)
    if plane.divides(line, corners, head) {
      prove plane.shuts_out(line, spot, corners)
    } else {
      prove plane.shuts_out(Line { from: line.to, to: line.from }, spot, corners)
    }
  }
}

// A board's or a windbreak's size, in cells.
fn strip_size(is_turned: Bool) -> (Int, Int) {
  if is_turned { (1, 4) } else { (4, 1) }
}

// The placing whose middle is nearest to a spot in the field, and isn't over the fence.
pub fn Placing.near(kind: Kind, spot: Point, is_turned: Bool) -> Placing {
  (across, down) = if kind == :stake { (0, 0) } else { strip_size(is_turned) }
  Placing {
    kind,
    column: nearest_start(spot.x, across).clamp(0, grid.columns - across),
    row: nearest_start(spot.y, down).clamp(0, grid.rows - down),
    is_turned: is_turned and kind != :stake,
  }
}

// The grid line from which this many cells have their middle nearest to `middle`.
fn nearest_start(middle: Int, cells: Int) -> Int {
  (middle + (1 - cells) * cell_size / 2).floor_div(cell_size)
}

pub fn Piece.new(placing: Placing) -> Piece {
  spec spot = if placing.kind == :stake { result.outline.center() } else { result.outline.low }
  claim result.kind == placing.kind and (spot.x, spot.y) == (10 * placing.column, 10 * placing.row)

  corner = Point(placing.column * cell_size, placing.row * cell_size)
  if placing.kind == :stake {
    return Piece { kind: :stake, outline: geometry.square(corner, 1) }
  }

  (across, down) = strip_size(placing.is_turned)
  far_corner = Point(corner.x + across * cell_size, corner.y + down * cell_size)
  Piece { kind: placing.kind, outline: geometry.rectangle(corner, far_corner) }
}

// To a pointer, a stake is a square that's 60 cm across, which covers its head as it's drawn.
const stake_target_radius = 6

// The piece that's nearest to a spot, if it's within `reach`. A stake wins a tie, since it's the
// hardest to hit.
pub fn nearest_piece(placed: [Piece], spot: Point, reach: Int) -> Piece? {
  nearest = try placed.min_by(
    piece => (
      gap_squared(piece, spot),
      piece.kind != :stake,
      distance_squared(piece.outline.center(), spot),
    )
  )

  if gap_squared(nearest, spot) <= reach * reach { nearest } else { none }
}

fn gap_squared(piece: Piece, spot: Point) -> Int {
  target = if piece.kind == :stake {
    geometry.square(piece.outline.center(), stake_target_radius)
  } else {
    piece.outline
  }

  (low, high) = (target.low, target.high)
  distance_squared(spot, Point(spot.x.clamp(low.x, high.x), spot.y.clamp(low.y, high.y)))
}
