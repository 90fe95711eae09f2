// The steps that a walker can take in a camp, and how many ropes each goes over.
import ./geometry { Line, Outline, Point }
import ./grid { Heading, Stance, footing }
import ./plane { Arrow, are_separated }
import ./rigging { Rope }
import ./routes { Route, Step }
import ./site { Site }
import ./tents { Tent }

part proofs/steps

// A walker needs this much room on each side of where they stand.
const elbow_room = 2

pub fn stride(from: Stance, to: Stance) -> Line { Line { from: footing(from), to: footing(to) } }

// The step goes to one of the eight cells around, and is 0.5 m long, or 0.7 m on a diagonal. Or
// it's a shuffle of 10 cm, across the middle of a cell.
spec fn is_one_stride(step: Step) -> Bool {
  way = plane.arrow(footing(step.from), footing(step.to))
  (way.x.abs(), way.y.abs(), Int(step.length)) is (10, 0, 10)
    | (0, 10, 10)
    | (10, 10, 14)
    | (0, 2, 2)
}

// A walker takes up a square that's 20 cm across.
spec fn body_in(stance: Stance) -> [Point] {
  (x, y) = (footing(stance).x, footing(stance).y)
  [Point(x - 2, y - 2), Point(x + 2, y - 2), Point(x + 2, y + 2), Point(x - 2, y + 2)]
}

spec fn gets_past(solid: Outline, from: Stance, to: Stance) -> Bool {
  are_separated(solid.corners, body_in(from))
    and are_separated(solid.corners, body_in(to))
    and are_separated(solid.corners, [footing(from), footing(to)])
}

spec fn gets_past_windbreaks(site: Site, from: Stance, to: Stance) -> Bool {
  every piece in site.gear {
    if piece.kind == :windbreak { gets_past(piece.outline, from, to) }
  }
}

spec fn goes_over(rope: Rope, from: Stance, to: Stance) -> Bool {
  end = rope.end else return false
  plane.cut_across(
    Line { from: footing(from), to: footing(to) },
    Line { from: rope.eyelet.corner, to: end },
  )
}

// A walker could take this step, and it owns up to every rope that it crosses.
spec fn is_possible(site: Site, ropes: [Rope], step: Step) -> Bool {
  is_one_stride(step)
    and (every tent in site.tents { gets_past(tent.outline, step.from, step.to) })
    and (every tree in site.field.trees { gets_past(tree.roots, step.from, step.to) })
    and gets_past_windbreaks(site, step.from, step.to)
    and step.ropes == ropes.count(rope => goes_over(rope, step.from, step.to))
}

pub spec fn is_way_to_tap(site: Site, ropes: [Rope], start: Stance, walk: [Step]) -> Bool {
  routes.leads(start, site.field.tap, walk)
    and every step in walk { is_possible(site, ropes, step) }
}

// The route is a way to the tap, and no other is better. It's none only if there's no way at all.
pub spec fn is_best_way(site: Site, ropes: [Rope], start: Stance, found: Route?) -> Bool {
  route = found else return every walk: List<Step> { not is_way_to_tap(site, ropes, start, walk) }
  is_way_to_tap(site, ropes, start, route.steps) and every walk: List<Step> {
    if is_way_to_tap(site, ropes, start, walk) { routes.is_no_worse(route.steps, walk) }
  }
}

// The step goes from just inside the tent's door to just outside it, and owns up to its ropes too.
spec fn is_step_out(tent: Tent, ropes: [Rope], step: Step) -> Bool {
  grid.middle(grid.cell_of(step.from)) == tent.entrance
    and grid.middle(grid.cell_of(step.to)) == tent.doormat
    and is_one_stride(step)
    and step.ropes == ropes.count(rope => goes_over(rope, step.from, step.to))
}

spec fn is_way_from_tent(site: Site, ropes: [Rope], tent: Tent, walk: [Step]) -> Bool {
  first = walk.first() else return false
  is_step_out(tent, ropes, first) and is_way_to_tap(site, ropes, first.to, walk[1..])
}

// The route leads from inside the tent to the tap, and no other is better.
pub spec fn is_best_from_tent(site: Site, ropes: [Rope], tent: Tent, route: Route) -> Bool {
  is_way_from_tent(site, ropes, tent, route.steps) and every walk: List<Step> {
    if is_way_from_tent(site, ropes, tent, walk) { routes.is_no_worse(route.steps, walk) }
  }
}

// The camper couldn't get from their doorstep to the tap even if there were no ropes.
pub spec fn is_walled_in(site: Site, tent: Tent) -> Bool {
  every start: Stance {
    if tent.doorstep() == grid.cell_of(start) {
      every walk: List<Step> { not is_way_to_tap(site, [], start, walk) }
    }
  }
}

// Returns a route for each stance.
pub fn best_ways(site: Site, ropes: [Rope]) -> List<Route?> {
  claim are_best_ways(site, ropes, result)

  // The search settles in far fewer passes if it sweeps up the field as well as down.
  steps = open_steps(site, ropes)
  routes.best_routes(steps + steps.reversed(), site.field.tap)
}

spec fn are_best_ways(site: Site, ropes: [Rope], ways: [Route?]) -> Bool {
  ways.size == grid.stance_count
    and every start: Stance { is_best_way(site, ropes, start, ways[start]) }
}

pub fn from_tent(site: Site, ropes: [Rope], ways: [Route?], tent: Tent) -> Route? {
  proved require are_best_ways(site, ropes, ways)
  claim match result {
    some(route) => is_best_from_tent(site, ropes, tent, route)
    none => is_walled_in(site, tent)
  }

  door = try tent.doorstep()
  (north, south) = (grid.stance_in(door, :north), grid.stance_in(door, :south))
  proof ropes_never_bar_the_way(site, ropes, north)
  proof ropes_never_bar_the_way(site, ropes, south)
  routes.better(
    by_way_of(site, ropes, ways, tent, north),
    by_way_of(site, ropes, ways, tent, south),
  )
}

// The best route from inside the tent whose first step lands on `outside`.
fn by_way_of(site: Site, ropes: [Rope], ways: [Route?], tent: Tent, outside: Stance) -> Route? {
  proved require are_best_ways(site, ropes, ways) and tent.doorstep() == grid.cell_of(outside)
  claim (result is none) == (ways[outside] is none)
  claim if result is some(route) { is_way_from_tent(site, ropes, tent, route.steps) }
  claim every walk: List<Step> {
    if is_way_from_tent(site, ropes, tent, walk) and walk[0].to == outside {
      result is some(route) and routes.is_no_worse(route.steps, walk)
    }
  }

  onward = try ways[outside]
  first = step_out(tent, ropes, outside)
  route = onward.after(first)
  prove every walk: List<Step> {
    if is_way_from_tent(site, ropes, tent, walk) and walk[0].to == outside {
      routes.is_no_worse(route.steps, walk)
    }
  } by {
    if is_way_from_tent(site, ropes, tent, walk) and walk[0].to == outside {
      prove routes.is_no_worse(onward.steps, walk[1..])
    }
  }

  route
}

fn step_out(tent: Tent, ropes: [Rope], to: Stance) -> Step {
  proved require tent.doorstep() == grid.cell_of(to)
  claim every step: Step {
    (is_step_out(tent, ropes, step) and step.to == to) == (step == result)
  }

  indoors = grid.cell_under(tent.entrance) else panic("the tent has to be inside the fence")
  from = grid.stance_in(indoors, grid.side_of(to))
  Step { from, to, ropes: ropes_between(ropes, from, to), length: grid.cell_size }
}

fn has_room(solids: [Outline], from: Stance, to: Stance) -> Bool {
  claim result == every solid in solids { gets_past(solid, from, to) }

  if solids.is_empty() { return true }
  path = stride(from, to)
  track = path.outline()
  (start, finish) = (geometry.square(path.from, elbow_room), geometry.square(path.to, elbow_room))
  solids.all(
    solid => solid.is_clear_of(start) and solid.is_clear_of(finish) and solid.is_clear_of(track)
  )
}

fn ropes_between(ropes: [Rope], from: Stance, to: Stance) -> Size {
  proved require are_adjacent(from, to)
  claim result == ropes.count(rope => goes_over(rope, from, to))

  path = stride(from, to)
  prove every rope in ropes {
    if rope.line() is some(line) { plane.are_askew(path, line) }
  } by {
    nobody_treads_on_a_rope(rope, from, to)
  }

  ropes.count(rope => rope.line() is some(line) and path.crosses(line))
}

// With no heading, it's a shuffle.
fn step_toward(
  site: Site,
  solids: [Outline],
  ropes: [Rope],
  from: Stance,
  heading: Heading?,
) -> Step? {
  proved require are_all_that_matter(site, solids, from)
  claim every step: Step {
    (result == step)
      == (step.from == from and heading_of(step) == heading and is_possible(site, ropes, step))
  }

  (cell, side) = (grid.cell_of(from), grid.side_of(from))
  (to, length) = match heading {
    some(way) => (grid.stance_in(try grid.neighbor(cell, way), side), u8(way.stride))
    none => (grid.stance_in(cell, if side == :north { :south } else { :north }), u8(2))
  }

  if not has_room(solids, from, to) { return none }
  Step { from, to, ropes: ropes_between(ropes, from, to), length }
}

// Whether someone who takes one step from this spot could reach into the box between `a` and `b`.
fn is_near(spot: Point, a: Point, b: Point) -> Bool {
  range = grid.cell_size + elbow_room
  min(a.x, b.x) - range < spot.x < max(a.x, b.x) + range
    and min(a.y, b.y) - range < spot.y < max(a.y, b.y) + range
}

fn is_rope_near(spot: Point, rope: Rope) -> Bool {
  rope.end is some(end) and is_near(spot, rope.eyelet.corner, end)
}

fn open_steps(site: Site, ropes: [Rope]) -> List<Step> {
  claim every step: Step { result.has(step) == is_possible(site, ropes, step) }

  solids = site.solids()
  var steps = List<Step>()
  for from in 0..grid.stance_count {
    // This runs whenever the held tent moves, and few solids or ropes are near enough to matter.
    spot = footing(from)
    near_solids = solids.filter(solid => is_near(spot, solid.low, solid.high))
    near_ropes = ropes.filter(rope => is_rope_near(spot, rope))
    proof far_solids_are_missed(site, solids, from)
    for tried in 0..=Heading.all.size {
      invariant every step: Step {
        is_done = step.from < from or (step.from == from and rank(heading_of(step)) < tried)
        steps.has(step) == (is_done and is_possible(site, ropes, step))
      }

      heading = Heading.all.get(tried)
      prove every step: Step {
        if step.from == from {
          is_possible(site, near_ropes, step) == is_possible(site, ropes, step)
        }
      } by {
        if step.from == from and is_one_stride(step) { far_ropes_are_missed(ropes, from, step.to) }
      }

      if step_toward(site, near_solids, near_ropes, from, heading) is some(step) {
        steps.push(step)
      }
    }
  }

  steps
}
