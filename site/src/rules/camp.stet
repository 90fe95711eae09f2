// A site with its ropes thrown and everyone's route to the tap worked out. The page draws and
// scores only values of this type, so its claims are the rules that the page keeps.
import ./field { Field }
import ./footpaths
import ./geometry { Outline }
import ./grid
import ./plane { are_separated }
import ./rigging { Rope }
import ./routes { Route }
import ./site { Site }
import ./tents { Tent }

// Why the tents can't stand where they are.
pub type Obstacle = fence | tree | tap | tent(Size) | walled_in(Size)

// `routes` has one route for each tent.
pub type Camp {
  pub readonly site: Site,
  pub readonly ropes: List<Rope>,
  pub readonly routes: List<Route>,
}
  // Each rope picks the strongest free anchor within its reach.
  claim @ropes.map(rope => rope.eyelet) == rigging.eyelets(@site)
  claim rigging.all_picked_best(@site, @ropes)
  // No peg holds more ropes than its limit.
  claim rigging.none_overloaded(@site.field, @ropes)
  // Ropes never pass through tents, and keep off the paving and other trees.
  claim rigging.none_through_tents(@site, @ropes)
  claim rigging.none_through_scenery(@site.field, @ropes)
  // Walkers choose the route with the fewest ropes to step over, then the shortest.
  claim all_walk_best(@site, @ropes, @routes)
  // A walk starts indoors, so no rope can lie between a tent and the first step that's counted.
  claim every index, tent in @site.tents { starts_indoors(tent, @routes[index]) }
  // No tent stands on another, or on anything else.
  claim none_overlap(@site.tents)
  claim every tent in @site.tents { is_on_open_ground(@site.field, tent) }

spec fn overlaps(ground: Outline, tent: Tent) -> Bool {
  not are_separated(ground.corners, tent.outline.corners)
}

spec fn is_past_fence(tent: Tent) -> Bool {
  any corner in tent.outline.corners { not (0 <= corner.x <= 320 and 0 <= corner.y <= 220) }
}

spec fn is_on_tree(field: Field, tent: Tent) -> Bool {
  any tree in field.trees { overlaps(tree.roots, tent) }
}

spec fn is_on_open_ground(field: Field, tent: Tent) -> Bool {
  not (is_past_fence(tent) or overlaps(field.paving, tent) or is_on_tree(field, tent))
}

spec fn is_real(site: Site, obstacle: Obstacle) -> Bool {
  standing = site.tents
  match obstacle {
    :fence => any tent in standing { is_past_fence(tent) }
    :tree => any tent in standing { is_on_tree(site.field, tent) }
    :tap => any tent in standing { overlaps(site.field.paving, tent) }
    :tent(index) => any later in index + 1..standing.size {
      overlaps(standing[index].outline, standing[later])
    }
    :walled_in(index) => index < standing.size and footpaths.is_walled_in(site, standing[index])
  }
}

spec fn none_overlap(standing: [Tent]) -> Bool {
  every later in 0..standing.size {
    every earlier in 0..later {
      are_separated(standing[earlier].outline.corners, standing[later].outline.corners)
    }
  }
}

spec fn all_walk_best(site: Site, ropes: [Rope], chosen: [Route]) -> Bool {
  chosen.size == site.tents.size and every index, tent in site.tents {
    footpaths.is_best_from_tent(site, ropes, tent, chosen[index])
  }
}

spec fn starts_indoors(tent: Tent, route: Route) -> Bool {
  first = route.steps.first() else return false
  not plane.is_outside(grid.footing(first.from), tent.outline.corners)
}

pub fn Camp.new(take site: Site) -> Camp fails Obstacle {
  claim if succeeds { result.site == site }

  // It's refused only for a reason that's true, so a fair pitch is accepted.
  claim if fails Obstacle(obstacle) { is_real(site, obstacle) }
  claim terminates

  for index, tent in site.tents {
    if obstacle_under(site.field, site.tents[..index], tent) is some(obstacle) { fail obstacle }
  }

  ropes = rigging.rig(site)
  chosen = routes_to_tap(site, ropes)
  prove every index, tent in site.tents { starts_indoors(tent, chosen[index]) } by {
    footpaths.sets_out_indoors(site, ropes, tent, chosen[index])
  }

  Camp { site, ropes, routes: chosen }
}

pub fn Camp.with_tent(self, tent: Tent) -> Camp fails Obstacle {
  claim if succeeds {
    result.site.field == @site.field and result.site.tents == @site.tents + [tent]
  }

  claim if fails Obstacle(obstacle) {
    any tried: Site {
      tried.field == @site.field
        and tried.tents == @site.tents + [tent]
        and is_real(tried, obstacle)
    }
  }

  Camp(Site { field: @site.field, tents: @site.tents + [tent] })
}

fn obstacle_under(field: Field, standing: [Tent], tent: Tent) -> Obstacle? {
  claim if result is none {
    every other in standing { are_separated(other.outline.corners, tent.outline.corners) }
  }

  claim match result {
    none => is_on_open_ground(field, tent)
    some(:fence) => is_past_fence(tent)
    some(:tree) => is_on_tree(field, tent)
    some(:tap) => overlaps(field.paving, tent)
    some(:tent(index)) => index < standing.size and overlaps(standing[index].outline, tent)
    some(:walled_in(_)) => false
  }

  if not tent.is_in_field() { return :fence }
  if not field.paving.is_clear_of(tent.outline) { return :tap }
  if not field.trees.all(tree => tree.roots.is_clear_of(tent.outline)) { return :tree }
  :tent(try standing.find_where(other => not other.outline.is_clear_of(tent.outline)))
}

fn routes_to_tap(site: Site, ropes: [Rope]) -> List<Route> {
  claim if succeeds { all_walk_best(site, ropes, result) }
  claim if fails Obstacle(obstacle) { is_real(site, obstacle) }

  ways = footpaths.best_ways(site, ropes)
  var chosen = List<Route>()
  for index, tent in site.tents {
    chosen.push(footpaths.from_tent(site, ropes, ways, tent) else fail Obstacle.walled_in(index))
  }

  chosen
}
