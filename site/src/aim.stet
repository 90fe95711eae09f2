// Where a tent or a piece is held, and which way round. Whatever comes to hand next starts where
// the last thing was left.
import ./hand
import ./rules/geometry { Point }
import ./rules/gear { Piece, Placing }
import ./rules/grid { Heading }
import ./rules/tents { Placement, QuarterTurns, Tent }

// All of the aim that a pointer can change.
pub data Aim { spot: Point, has_moved: Bool }

const first_spot = Point(135, 75)

// This may be outside the fence. A tent goes by the nearest cell, and a stake by the nearest corner
// of that cell.
pub var spot = first_spot
var tent_turns: QuarterTurns = 0
var is_piece_turned = false

// Each tent starts out right on top of the last thing that was put down. That's no mistake of the
// player's, so it isn't shown as refused until they've moved or turned the aim.
pub var has_moved = false

live cell = grid.nearest_cell(@spot)

// The cell under the tent's middle, which stops short of the fence.
live middle = if hand.holding is :tent(camper) {
  tents.nearest_inside(camper.shape, @cell, @tent_turns)
} else {
  @cell
}

pub live placement = Placement.over(@middle, @tent_turns)
pub live tent = if hand.holding is :tent(camper) { Tent(camper.shape, @placement) } else { none }

pub live placing = if hand.holding is :piece(kind) {
  Placing.near(kind, @spot, @is_piece_turned)
} else {
  none
}

pub live piece = @placing.map(it => Piece(it))

// However the day's last tent left the hand, the next one starts afresh.
task settle_when_empty {
  run while hand.is_empty

  settle()
}

pub fn is_in_same_cell(target: Point) -> Bool { grid.nearest_cell(target) == @cell }

// A pointer that only stirs within a cell doesn't count as having moved the aim.
pub fn follow(target: Point) {
  if not is_in_same_cell(target) { @has_moved = true }
  @spot = target
}

pub fn jump_to(target: Point) { (@spot, @has_moved) = (target, true) }

// Moves what's held by one cell, from where it's shown.
pub fn nudge(heading: Heading) {
  piece_middle = @piece?.outline.center()
    else return follow(grid.middle(grid.neighbor(@middle, heading) else return))
  x = (piece_middle.x + heading.dx * grid.cell_size).clamp(0, grid.width - 1)
  y = (piece_middle.y + heading.dy * grid.cell_size).clamp(0, grid.height - 1)
  follow(Point(x, y))
}

pub fn turn_tent() { (@tent_turns, @has_moved) = ((@tent_turns + 1) % 4, true) }

pub fn turn_piece() {
  (@is_piece_turned, @has_moved) = (not @is_piece_turned, true)
}

// Leaves the aim where it is, for whatever comes to hand next.
pub fn settle() { @has_moved = false }

pub fn current() -> Aim { Aim { spot: @spot, has_moved: @has_moved } }

pub fn restore(earlier: Aim) { (@spot, @has_moved) = (earlier.spot, earlier.has_moved) }

pub fn reset() {
  (@spot, @has_moved) = (first_spot, false)
  (@tent_turns, @is_piece_turned) = (0, false)
}
