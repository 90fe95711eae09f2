// A site with its ropes thrown and everyone's route to the tap worked out. The page draws and
// scores only values of this type, so its claims are the rules that the page keeps.
import ./field { Field }
import ./footpaths
import ./gear { Kind, Piece }
import ./geometry { Outline }
import ./grid
import ./plane { are_separated }
import ./rigging { Rope }
import ./routes { Route }
import ./site { Site }
import ./tents { Tent }

// Why the tents or the gear can't be where they are.
pub type Obstacle = fence | tree | tap | tent(Size) | gear(Kind) | walled_in(Size)

// `routes` has one route for each tent.
pub type Camp {
  pub readonly site: Site,
  pub readonly ropes: List<Rope>,
  pub readonly routes: List<Route>,
}
  // Each rope picks the strongest free anchor within its reach.
  claim @ropes.map(rope => rope.eyelet) == rigging.eyelets(@site)
  claim rigging.all_picked_best(@site, @ropes)
  // No peg holds more ropes than its limit.
  claim rigging.none_overloaded(@site, @ropes)
  // Ropes never pass through tents, and keep off the paving and other trees.
  claim rigging.none_through_tents(@site, @ropes)
  claim rigging.none_through_scenery(@site.field, @ropes)
  // Walkers choose the route with the fewest ropes to step over, then the shortest.
  claim all_walk_best(@site, @ropes, @routes)
  // A walk starts indoors, so no rope can lie between a tent and the first step that's counted.
  claim every index, tent in @site.tents { starts_indoors(tent, @routes[index]) }
  // No tent stands on another, or on anything else.
  claim none_overlap(@site.tents)
  claim every tent in @site.tents { is_on_open_ground(@site.field, tent.outline) }
  // Nor does any piece of gear.
  claim every index, piece in @site.gear {
    has_room(@site.field, @site.tents, @site.gear[..index], piece.outline)
  }

spec fn overlaps(ground: Outline, plot: Outline) -> Bool {
  not are_separated(ground.corners, plot.corners)
}

spec fn is_past_fence(plot: Outline) -> Bool {
  any corner in plot.corners { not (0 <= corner.x <= 320 and 0 <= corner.y <= 220) }
}

spec fn is_on_tree(field: Field, plot: Outline) -> Bool {
  any tree in field.trees { overlaps(tree.roots, plot) }
}

spec fn is_on_open_ground(field: Field, plot: Outline) -> Bool {
  not (is_past_fence(plot) or overlaps(field.paving, plot) or is_on_tree(field, plot))
}

spec fn has_room(field: Field, standing: [Tent], placed: [Piece], plot: Outline) -> Bool {
  is_on_open_ground(field, plot)
    and (every tent in standing { not overlaps(tent.outline, plot) })
    and every piece in placed { not overlaps(piece.outline, plot) }
}

spec fn is_under(
  field: Field,
  standing: [Tent],
  placed: [Piece],
  plot: Outline,
  obstacle: Obstacle,
) -> Bool {
  match obstacle {
    :fence => is_past_fence(plot)
    :tree => is_on_tree(field, plot)
    :tap => overlaps(field.paving, plot)
    :tent(index) => index < standing.size and overlaps(standing[index].outline, plot)
    :gear(kind) => any piece in placed { piece.kind == kind and overlaps(piece.outline, plot) }
    :walled_in(_) => false
  }
}

spec fn is_real(site: Site, obstacle: Obstacle) -> Bool {
  (field, standing, placed) = (site.field, site.tents, site.gear)
  if obstacle is :walled_in(index) {
    return index < standing.size and footpaths.is_walled_in(site, standing[index])
  }

  (any index, tent in standing {
    is_under(field, standing[..index], placed, tent.outline, obstacle)
  })
    or any index, piece in placed {
      is_under(field, standing, placed[..index], piece.outline, obstacle)
    }
}

spec fn none_overlap(standing: [Tent]) -> Bool {
  every later in 0..standing.size {
    every earlier in 0..later {
      are_separated(standing[earlier].outline.corners, standing[later].outline.corners)
    }
  }
}

spec fn all_walk_best(site: Site, ropes: [Rope], chosen: [Route]) -> Bool {
  chosen.size == site.tents.size and every index, tent in site.tents {
    footpaths.is_best_from_tent(site, ropes, tent, chosen[index])
  }
}

spec fn starts_indoors(tent: Tent, route: Route) -> Bool {
  first = route.steps.first() else return false
  not plane.is_outside(grid.footing(first.from), tent.outline.corners)
}

pub fn Camp.new(take site: Site) -> Camp fails Obstacle {
  claim if succeeds { result.site == site }

  // It's refused only for a reason that's true, so a fair pitch is accepted.
  claim if fails Obstacle(obstacle) { is_real(site, obstacle) }
  claim terminates

  for index, tent in site.tents {
    check_room(site.field, site.tents[..index], site.gear, tent.outline)
  }

  for index, piece in site.gear {
    check_room(site.field, site.tents, site.gear[..index], piece.outline)
  }

  ropes = rigging.rig(site)
  chosen = routes_to_tap(site, ropes)
  prove every index, tent in site.tents { starts_indoors(tent, chosen[index]) } by {
    footpaths.sets_out_indoors(site, ropes, tent, chosen[index])
  }

  Camp { site, ropes, routes: chosen }
}

pub fn Camp.with_tent(self, tent: Tent) -> Camp fails Obstacle {
  claim if succeeds { result.site.adds_to(@site, [tent], []) }
  claim if fails Obstacle(obstacle) {
    any tried: Site {
      tried.adds_to(@site, [tent], []) and is_real(tried, obstacle)
    }
  }

  Camp(Site { ..@site, tents: @site.tents + [tent] })
}

pub fn Camp.with_piece(self, piece: Piece) -> Camp fails Obstacle {
  claim if succeeds { result.site.adds_to(@site, [], [piece]) }
  claim if fails Obstacle(obstacle) {
    if obstacle is :walled_in(_) {
      any tried: Site {
        tried.adds_to(@site, [], [piece]) and is_real(tried, obstacle)
      }
    } else {
      is_under(@site.field, @site.tents, @site.gear, piece.outline, obstacle)
    }
  }

  // A site doesn't say which came first, so Camp.new would blame this piece for a tent in its way.
  check_room(@site.field, @site.tents, @site.gear, piece.outline)
  Camp(Site { ..@site, gear: @site.gear + [piece] })
}

fn check_room(field: Field, standing: [Tent], placed: [Piece], plot: Outline) fails Obstacle {
  claim succeeds == has_room(field, standing, placed, plot)
  claim if fails Obstacle(obstacle) { is_under(field, standing, placed, plot, obstacle) }

  if not grid.is_in_field(plot) { fail Obstacle.fence }
  if not field.paving.is_clear_of(plot) { fail Obstacle.tap }
  if not field.trees.all(tree => tree.roots.is_clear_of(plot)) { fail Obstacle.tree }
  if standing.find_where(tent => not tent.outline.is_clear_of(plot)) is some(index) {
    fail Obstacle.tent(index)
  }

  if placed.first_where(piece => not piece.outline.is_clear_of(plot)) is some(piece) {
    fail Obstacle.gear(piece.kind)
  }
}

fn routes_to_tap(site: Site, ropes: [Rope]) -> List<Route> {
  claim if succeeds { all_walk_best(site, ropes, result) }
  claim if fails Obstacle(obstacle) { is_real(site, obstacle) }

  ways = footpaths.best_ways(site, ropes)
  var chosen = List<Route>()
  for index, tent in site.tents {
    chosen.push(footpaths.from_tent(site, ropes, ways, tent) else fail Obstacle.walled_in(index))
  }

  chosen
}
