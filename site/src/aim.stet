// Where the player is holding the next camper's tent or a piece of gear, or which piece they've
// chosen to take up, and what would come of it.
import ./play
import ./rules/camp { Camp, Obstacle }
import ./rules/game { Move }
import ./rules/gear { Kind, Piece, Placing }
import ./rules/geometry { Point }
import ./rules/grid { Heading }
import ./rules/tents { Placement, QuarterTurns, Tent }

pub type Trial = idle | fits(Camp) | refused(Obstacle)

// What the player has picked in place of the next tent. `take_up` has the piece that's chosen.
type Pick = place(Kind) | take_up(Piece?)

// All that pointing at the field can change.
pub type Aim { spot: Point, has_aimed: Bool, chosen: Piece? }

const first_spot = Point(135, 75)

// This may be outside the fence. A tent goes by the nearest cell, and a stake by the nearest corner
// of that cell.
var spot = first_spot
var turns: QuarterTurns = 0
var picked: Pick? = none
var is_piece_turned = false

// Each tent starts out right on top of the last thing that was put down. That's no mistake of the
// player's, so it isn't shown as refused until they've moved it.
var has_aimed = false

pub live held_kind = if @picked is some(:place(kind)) and play.current.can_place(kind) {
  kind
} else {
  none
}

live placing = @held_kind.map(kind => Placing.near(kind, @spot, @is_piece_turned))
pub live piece = @placing.map(it => Piece(it))

pub live is_choosing = @picked is some(:take_up(_)) and play.current.can_take_up()

// The chosen piece's number. Undo or another tab can change that, or take the piece away.
live chosen = if @is_choosing and @picked is some(:take_up(some(it))) {
  play.current.camp.site.gear.find(it)
} else {
  none
}

pub live chosen_piece = @chosen.map(index => play.current.camp.site.gear[index])
live is_busy_with_gear = @held_kind is not none or @is_choosing

// The camper whose tent is in hand.
pub live camper = if not @is_busy_with_gear { play.current.queue().first() } else { none }
live cell = nearest_cell(@spot)
live middle = @camper.map(next => tents.nearest_inside(next.shape, @cell, @turns)) else @cell
live placement = Placement.over(@middle, @turns)
pub live tent = @camper.map(next => Tent(next.shape, @placement))

pub live is_aiming = @is_busy_with_gear or @camper is not none
pub live trial = try_out()

// When there's nothing in hand, pointing at a tent singles out its camper.
pub live spotlight = if not @is_aiming and @has_aimed {
  play.current.camp.site.tents.find_where(it => it.outline.covers(@spot))
} else {
  none
}

// Nightfall puts a piece back for good, and so does another tab that uses up the last one. Choosing
// ends in the same way, at nightfall or when the field has no piece left.
task let_go {
  run while @picked is not none and not @is_busy_with_gear

  put_back()
}

// When the player's hands become empty, no camper is singled out just because the aim was left on
// their tent.
task forget_aiming {
  run while not @is_aiming

  @has_aimed = false
}

fn nearest_cell(point: Point) -> grid.Cell {
  inside = Point(point.x.clamp(0, grid.width - 1), point.y.clamp(0, grid.height - 1))
  grid.cell_under(inside) else panic("the point is inside the fence")
}

fn try_out() -> Trial {
  if @chosen is some(index) {
    cleared = play.current.camp.without_piece(index) catch _ { panic("it's proved to succeed") }
    return :fits(cleared)
  }

  if @piece is some(piece) {
    return :fits(play.current.camp.with_piece(piece) catch obstacle { return :refused(obstacle) })
  }

  tried = play.current.camp.with_tent(@tent else return :idle) catch obstacle {
    return if @has_aimed { :refused(obstacle) } else { :idle }
  }

  :fits(tried)
}

pub fn point_at(target: Point) {
  if nearest_cell(target) != @cell { @has_aimed = true }
  @spot = target
}

// With nothing in hand, this singles out the camper at the target, even if the aim was there
// already.
pub fn single_out(target: Point) {
  if not @is_aiming { (@spot, @has_aimed) = (target, true) }
}

pub fn current() -> Aim {
  Aim { spot: @spot, has_aimed: @has_aimed, chosen: @chosen_piece }
}

pub fn restore(earlier: Aim) {
  (@spot, @has_aimed) = (earlier.spot, earlier.has_aimed)
  if @is_choosing { @picked = :take_up(earlier.chosen) }
}

// With nothing in hand there's nothing to show where the aim is, so it goes from tent to tent.
pub fn nudge(heading: Heading) {
  if @is_choosing { return choose_next_piece(heading.dx + heading.dy) }
  if not @is_aiming { return visit_next_tent(heading.dx + heading.dy) }
  piece_middle = @piece?.outline.center()
    else return point_at(grid.middle(grid.neighbor(@middle, heading) else return))
  x = (piece_middle.x + heading.dx * grid.cell_size).clamp(0, grid.width - 1)
  y = (piece_middle.y + heading.dy * grid.cell_size).clamp(0, grid.height - 1)
  point_at(Point(x, y))
}

// `stride` is 1 for the tent that was pitched next, and -1 for the one before.
fn visit_next_tent(stride: Int) {
  standing = play.current.camp.site.tents
  if standing.is_empty() { return }
  index = @spotlight.map(it => (it + stride).floor_mod(standing.size)) else 0
  @spot = standing[index].outline.center()
  @has_aimed = true
}

// `stride` is as for tents.
fn choose_next_piece(stride: Int) {
  placed = play.current.camp.site.gear
  choose(placed[@chosen.map(it => (it + stride).floor_mod(placed.size)) else 0])
}

pub fn choose(target: Piece) {
  if @is_choosing { @picked = :take_up(target) }
}

pub fn turn() {
  if @is_choosing { return }
  if @held_kind is none {
    @turns = (@turns + 1) % 4
  } else {
    @is_piece_turned = not @is_piece_turned
  }

  @has_aimed = true
}

// Makes the move that's being tried out.
pub fn confirm() {
  if @trial is not :fits(_) { return }
  move = @chosen.map(it => Move.take_up(it))
    else @placing.map(it => Move.place(it))
    else Move.pitch(@placement)
  if play.make(move) { (@picked, @has_aimed) = (none, false) }
}

pub fn pick(kind: Kind) { @picked = :place(kind) }

pub fn start_choosing() { @picked = :take_up(none) }

pub fn put_back() {
  if @picked is not none { (@picked, @has_aimed) = (none, false) }
}

pub fn reset() {
  (@spot, @turns, @has_aimed) = (first_spot, 0, false)
  (@picked, @is_piece_turned) = (none, false)
}
