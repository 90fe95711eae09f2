// Where the player is holding the next camper's tent, and what would come of pitching it there.
import ./play
import ./rules/camp { Camp, Obstacle }
import ./rules/grid { Cell, Heading }
import ./rules/tents { Placement, QuarterTurns, Tent }

pub type Trial = idle | fits(Camp) | refused(Tent, Obstacle)

// The first tent is offered on open grass.
const first_cell = 7 * grid.columns + 13

var cell: Cell = first_cell
var turns: QuarterTurns = 0

// Just after a tent is pitched, the next one would be right on top of it. So it isn't shown until
// the player aims somewhere else.
var is_resting = false

pub live camper = play.current.queue().first()
live middle = @camper.map(next => tents.nearest_inside(next.shape, @cell, @turns)) else @cell
live placement = Placement.over(@middle, @turns)
pub live trial = try_out()

fn try_out() -> Trial {
  next = @camper else return :idle
  if @is_resting { return :idle }
  tent = Tent(next.shape, @placement)
  :fits(play.current.camp.with_tent(tent) catch obstacle { return :refused(tent, obstacle) })
}

pub fn point_at(target: Cell) {
  if target == @cell { return }
  @cell = target
  @is_resting = false
}

pub fn turn() {
  @turns = (@turns + 1) % 4
  @is_resting = false
}

pub fn pitch() {
  if @trial is :fits(_) and play.make(:pitch(@placement)) { @is_resting = true }
}
