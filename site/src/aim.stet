// Where the player is holding the next camper's tent, and what would come of pitching it there.
import ./play
import ./rules/camp { Camp, Obstacle }
import ./rules/grid { Cell, Heading }
import ./rules/tents { Placement, QuarterTurns, Tent }

pub type Trial = idle | fits(Camp) | refused(Tent, Obstacle)

const first_cell = 7 * grid.columns + 13

var cell: Cell = first_cell
var turns: QuarterTurns = 0

// Each tent starts out right on top of the last one. That's no mistake of the player's, so it isn't
// shown as refused until they've moved it.
var has_aimed = false

pub live camper = play.current.queue().first()
live middle = @camper.map(next => tents.nearest_inside(next.shape, @cell, @turns)) else @cell
live placement = Placement.over(@middle, @turns)
pub live trial = try_out()

// When there's no tent to pitch, pointing at one singles out its camper.
pub live spotlight = if @camper is none and @has_aimed {
  play.current.camp.site.tents.find_where(tent => tent.outline.covers(grid.middle(@cell)))
} else {
  none
}

fn try_out() -> Trial {
  next = @camper else return :idle
  tent = Tent(next.shape, @placement)
  tried = play.current.camp.with_tent(tent) catch obstacle {
    return if @has_aimed { :refused(tent, obstacle) } else { :idle }
  }

  :fits(tried)
}

pub fn point_at(target: Cell) {
  if target == @cell { return }
  @cell = target
  @has_aimed = true
}

// With no tent in hand there's nothing to show where the aim is, so it goes from tent to tent.
pub fn nudge(heading: Heading) {
  if @camper is none { return visit_next_tent(heading.dx + heading.dy) }
  point_at(grid.neighbor(@middle, heading) else return)
}

// `stride` is 1 for the tent that was pitched next, and -1 for the one before.
fn visit_next_tent(stride: Int) {
  standing = play.current.camp.site.tents
  if standing.is_empty() { return }
  index = @spotlight.map(it => (it + stride).floor_mod(standing.size)) else 0
  @cell = grid.cell_under(standing[index].outline.center()) else panic("tents are in the field")
  @has_aimed = true
}

pub fn turn() {
  @turns = (@turns + 1) % 4
  @has_aimed = true
}

pub fn pitch() {
  if @trial is :fits(_) and play.make(:pitch(@placement)) { @has_aimed = false }
}

pub fn reset() { (@cell, @turns, @has_aimed) = (first_cell, 0, false) }
