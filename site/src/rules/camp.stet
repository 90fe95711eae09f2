// A site with its ropes thrown and everyone's route to the tap worked out. The page draws and
// scores only values of this type, so its claims are the rules that the page keeps.
import ./field { Field, Tree }
import ./footpaths
import ./gear { Kind, Piece }
import ./geometry { Outline, distance_squared }
import ./grid
import ./plane { are_separated }
import ./rigging { Rope }
import ./routes { Route }
import ./site { Site }
import ./tents { Tent }

// Why the tents or the gear can't be where they are.
pub type Obstacle = fence | tree | tap | tent(Size) | gear(Kind) | walled_in(Size)

// `routes` has one route for each tent.
pub type Camp {
  pub readonly site: Site,
  pub readonly ropes: List<Rope>,
  pub readonly routes: List<Route>,
}
  // Each rope picks the strongest free anchor within its reach.
  claim @ropes.map(rope => rope.eyelet) == rigging.eyelets(@site)
  claim rigging.all_picked_best(@site, @ropes)
  // No peg holds more ropes than its limit.
  claim rigging.none_overloaded(@site, @ropes)
  // Ropes never pass through tents, and keep off the paving and other trees.
  claim rigging.none_through_tents(@site, @ropes)
  claim rigging.none_through_scenery(@site.field, @ropes)
  // No rope touches a board or a windbreak, except at the corner that it starts from.
  claim rigging.none_touch_gear(@site, @ropes)
  // Walkers choose the route with the fewest ropes to step over, then the shortest.
  claim all_walk_best(@site, @ropes, @routes)
  // A walk starts indoors, so no rope can lie between a tent and the first step that's counted.
  claim every index, tent in @site.tents { starts_indoors(tent, @routes[index]) }
  // No tent stands on another, or on anything else.
  claim none_overlap(@site.tents)
  claim every tent in @site.tents { is_on_open_ground(@site.field, plot_for_tent(tent)) }
  // Nor does any piece of gear.
  claim every index, piece in @site.gear {
    has_room(@site.field, [], @site.gear[..index], plot_for_piece(piece))
  }
  claim every tent in @site.tents {
    every piece in @site.gear { are_separated(piece.outline.corners, tent.outline.corners) }
  }

// The ground that a tent or a piece needs.
data Plot { outline: Outline, is_stake: Bool }

fn plot_for_tent(tent: Tent) -> Plot {
  claim result.outline == tent.outline and not result.is_stake

  Plot { outline: tent.outline, is_stake: false }
}

fn plot_for_piece(piece: Piece) -> Plot {
  claim result.outline == piece.outline and result.is_stake == (piece.kind == :stake)

  Plot { outline: piece.outline, is_stake: piece.kind == :stake }
}

spec fn overlaps(ground: Outline, plot: Plot) -> Bool {
  not are_separated(ground.corners, plot.outline.corners)
}

spec fn is_past_fence(plot: Plot) -> Bool {
  any corner in plot.outline.corners { not (0 <= corner.x <= 320 and 0 <= corner.y <= 220) }
}

spec fn is_on_tree(field: Field, plot: Plot) -> Bool {
  any tree in field.trees {
    way = plane.arrow(tree.trunk, plot.outline.center())
    if plot.is_stake { plane.dot(way, way) <= 10 * 10 } else { overlaps(tree.roots, plot) }
  }
}

spec fn is_on_open_ground(field: Field, plot: Plot) -> Bool {
  not (is_past_fence(plot) or overlaps(field.paving, plot) or is_on_tree(field, plot))
}

spec fn has_room(field: Field, standing: [Tent], placed: [Piece], plot: Plot) -> Bool {
  is_on_open_ground(field, plot)
    and (every tent in standing { not overlaps(tent.outline, plot) })
    and every piece in placed { not overlaps(piece.outline, plot) }
}

spec fn is_under(
  field: Field,
  standing: [Tent],
  placed: [Piece],
  plot: Plot,
  obstacle: Obstacle,
) -> Bool {
  match obstacle {
    :fence => is_past_fence(plot)
    :tree => is_on_tree(field, plot)
    :tap => overlaps(field.paving, plot)
    :tent(index) => index < standing.size and overlaps(standing[index].outline, plot)
    :gear(kind) => any piece in placed { piece.kind == kind and overlaps(piece.outline, plot) }
    :walled_in(_) => false
  }
}

spec fn is_real(site: Site, obstacle: Obstacle) -> Bool {
  (field, standing, placed) = (site.field, site.tents, site.gear)
  if obstacle is :walled_in(index) {
    return index < standing.size and footpaths.is_walled_in(site, standing[index])
  }

  (any index, tent in standing {
    is_under(field, standing[..index], placed, plot_for_tent(tent), obstacle)
  })
    or any index, piece in placed {
      is_under(field, [], placed[..index], plot_for_piece(piece), obstacle)
    }
}

spec fn none_overlap(standing: [Tent]) -> Bool {
  every later in 0..standing.size {
    every earlier in 0..later {
      are_separated(standing[earlier].outline.corners, standing[later].outline.corners)
    }
  }
}

spec fn all_walk_best(site: Site, ropes: [Rope], chosen: [Route]) -> Bool {
  chosen.size == site.tents.size and every index, tent in site.tents {
    footpaths.is_best_from_tent(site, ropes, tent, chosen[index])
  }
}

spec fn starts_indoors(tent: Tent, route: Route) -> Bool {
  first = route.steps.first() else return false
  not plane.is_outside(grid.footing(first.from), tent.outline.corners)
}

// A stake doesn't even touch the fence, the paving, a tent or another piece.
pub proof fn stakes_stand_alone(camp: Camp, index: Size) {
  require index < camp.site.gear.size and camp.site.gear[index].kind == :stake

  spec stake = camp.site.gear[index]
  spec spot = stake.outline.center()
  claim 0 < spot.x < 320 and 0 < spot.y < 220
  claim plane.is_outside(spot, camp.site.field.paving.corners)
  claim every tent in camp.site.tents { plane.is_outside(spot, tent.outline.corners) }
  claim every other, piece in camp.site.gear {
    other == index or plane.is_outside(spot, piece.outline.corners)
  }

  prove every tent in camp.site.tents { plane.is_outside(spot, tent.outline.corners) } by {
    gear.head_guards_point(stake, tent.outline.corners)
  }
}

pub fn Camp.new(take site: Site) -> Camp fails Obstacle {
  claim if succeeds { result.site == site }

  // It's refused only for a reason that's true, so a fair pitch is accepted.
  claim if fails Obstacle(obstacle) { is_real(site, obstacle) }
  claim terminates

  for index, tent in site.tents {
    check_room(site.field, site.tents[..index], site.gear, plot_for_tent(tent))
  }

  for index, piece in site.gear {
    check_room(site.field, [], site.gear[..index], plot_for_piece(piece))
  }

  ropes = rigging.rig(site)
  chosen = routes_to_tap(site, ropes)
  prove every index, tent in site.tents { starts_indoors(tent, chosen[index]) } by {
    footpaths.sets_out_indoors(site, ropes, tent, chosen[index])
  }

  Camp { site, ropes, routes: chosen }
}

// The ropes and routes are those of a camp that's worked out from the site alone, so they owe
// nothing to what was there before.
pub spec fn Camp.is_afresh(self) -> Bool {
  self == (Camp(@site) catch _ { return false })
}

pub fn Camp.with_tent(self, tent: Tent) -> Camp fails Obstacle {
  claim if succeeds { result.site.adds_to(@site, [tent], []) }
  claim if fails Obstacle(obstacle) {
    any tried: Site {
      tried.adds_to(@site, [tent], []) and is_real(tried, obstacle)
    }
  }

  Camp(Site { ..@site, tents: @site.tents + [tent] })
}

pub fn Camp.with_piece(self, piece: Piece) -> Camp fails Obstacle {
  claim if succeeds { result.site.adds_to(@site, [], [piece]) }
  claim if fails Obstacle(obstacle) {
    if obstacle is :walled_in(_) {
      any tried: Site {
        tried.adds_to(@site, [], [piece]) and is_real(tried, obstacle)
      }
    } else {
      is_under(@site.field, @site.tents, @site.gear, plot_for_piece(piece), obstacle)
    }
  }

  // A site doesn't say which came first, so Camp.new would blame this piece for a tent in its way.
  check_room(@site.field, @site.tents, @site.gear, plot_for_piece(piece))
  prove every tent in @site.tents { not overlaps(piece.outline, plot_for_tent(tent)) }
  Camp(Site { ..@site, gear: @site.gear + [piece] })
}

pub fn Camp.without_piece(self, index: Size) -> Camp fails Obstacle {
  require index < @site.gear.size

  // Any piece can be taken up, and nothing else moves.
  claim succeeds
  claim if succeeds {
    result.site.field == @site.field and result.site.tents == @site.tents
  }

  claim if succeeds {
    result.site.gear == @site.gear[..index] + @site.gear[index + 1..]
  }

  claim if succeeds { result.is_afresh() }

  cleared = Site { ..@site, gear: @site.gear[..index] + @site.gear[index + 1..] }
  prove every camper, tent in @site.tents { not footpaths.is_walled_in(cleared, tent) } by {
    footpaths.less_gear_walls_nobody_in(@site, cleared, @ropes, tent, @routes[camper])
  }

  Camp(cleared)
}

fn check_room(field: Field, standing: [Tent], placed: [Piece], plot: Plot) fails Obstacle {
  claim succeeds == has_room(field, standing, placed, plot)
  claim if fails Obstacle(obstacle) { is_under(field, standing, placed, plot, obstacle) }

  if not grid.is_in_field(plot.outline) { fail Obstacle.fence }
  if not field.paving.is_clear_of(plot.outline) { fail Obstacle.tap }
  if field.trees.any(tree => is_in_the_way(tree, plot)) { fail Obstacle.tree }
  if standing.find_where(tent => not tent.outline.is_clear_of(plot.outline)) is some(index) {
    fail Obstacle.tent(index)
  }

  if placed.first_where(piece => not piece.outline.is_clear_of(plot.outline)) is some(piece) {
    fail Obstacle.gear(piece.kind)
  }
}

// To a stake a tree is round, as it's drawn, which leaves the four corners of its roots free.
fn is_in_the_way(tree: Tree, plot: Plot) -> Bool {
  if not plot.is_stake { return not tree.roots.is_clear_of(plot.outline) }
  distance_squared(tree.trunk, plot.outline.center()) <= grid.cell_size * grid.cell_size
}

fn routes_to_tap(site: Site, ropes: [Rope]) -> List<Route> {
  claim if succeeds { all_walk_best(site, ropes, result) }
  claim if fails Obstacle(obstacle) { is_real(site, obstacle) }

  ways = footpaths.best_ways(site, ropes)
  var chosen = List<Route>()
  for index, tent in site.tents {
    chosen.push(footpaths.from_tent(site, ropes, ways, tent) else fail Obstacle.walled_in(index))
  }

  chosen
}
