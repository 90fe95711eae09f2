// The steps that a walker can take in a camp, and how many ropes each goes over.
import ./geometry { Line, Outline, Point }
import ./grid { Cell, Heading, footing }
import ./plane { Arrow, are_separated }
import ./rigging { Rope }
import ./routes { Route, Step }
import ./site { Site }
import ./tents { Tent }

part proofs/steps

// A walker needs this much room on each side of where they stand.
const elbow_room = 2

pub fn stride(from: Cell, to: Cell) -> Line { Line { from: footing(from), to: footing(to) } }

// The step goes to one of the eight cells around, and is 0.5 m long, or 0.7 m on a diagonal.
spec fn is_one_stride(step: Step) -> Bool {
  way = plane.arrow(footing(step.from), footing(step.to))
  (way.x.abs(), way.y.abs(), Int(step.length)) is (10, 0, 10) | (0, 10, 10) | (10, 10, 14)
}

// A walker takes up a square that's 20 cm across.
spec fn body_in(cell: Cell) -> [Point] {
  (x, y) = (footing(cell).x, footing(cell).y)
  [Point(x - 2, y - 2), Point(x + 2, y - 2), Point(x + 2, y + 2), Point(x - 2, y + 2)]
}

spec fn gets_past(solid: Outline, from: Cell, to: Cell) -> Bool {
  are_separated(solid.corners, body_in(from))
    and are_separated(solid.corners, body_in(to))
    and are_separated(solid.corners, [footing(from), footing(to)])
}

spec fn goes_over(rope: Rope, from: Cell, to: Cell) -> Bool {
  end = rope.end else return false
  plane.cut_across(
    Line { from: footing(from), to: footing(to) },
    Line { from: rope.eyelet.corner, to: end },
  )
}

// A walker could take this step, and it owns up to every rope that it crosses.
spec fn is_possible(site: Site, ropes: [Rope], step: Step) -> Bool {
  is_one_stride(step)
    and (every tent in site.tents { gets_past(tent.outline, step.from, step.to) })
    and (every tree in site.field.trees { gets_past(tree.roots, step.from, step.to) })
    and step.ropes == ropes.count(rope => goes_over(rope, step.from, step.to))
}

pub spec fn is_way_to_tap(site: Site, ropes: [Rope], start: Cell, walk: [Step]) -> Bool {
  routes.leads(start, site.field.tap, walk)
    and every step in walk { is_possible(site, ropes, step) }
}

// The route is a way to the tap, and no other is better. It's none only if there's no way at all.
pub spec fn is_best_way(site: Site, ropes: [Rope], start: Cell, found: Route?) -> Bool {
  route = found else return every walk: List<Step> { not is_way_to_tap(site, ropes, start, walk) }
  is_way_to_tap(site, ropes, start, route.steps) and every walk: List<Step> {
    if is_way_to_tap(site, ropes, start, walk) { routes.is_no_worse(route.steps, walk) }
  }
}

// The step goes from just inside the tent's door to just outside it, and owns up to its ropes too.
spec fn is_step_out(tent: Tent, ropes: [Rope], step: Step) -> Bool {
  grid.middle(step.from) == tent.entrance
    and grid.middle(step.to) == tent.doormat
    and is_one_stride(step)
    and step.ropes == ropes.count(rope => goes_over(rope, step.from, step.to))
}

spec fn is_way_from_tent(site: Site, ropes: [Rope], tent: Tent, walk: [Step]) -> Bool {
  first = walk.first() else return false
  is_step_out(tent, ropes, first) and is_way_to_tap(site, ropes, first.to, walk[1..])
}

// The route leads from inside the tent to the tap, and no other is better.
pub spec fn is_best_from_tent(site: Site, ropes: [Rope], tent: Tent, route: Route) -> Bool {
  is_way_from_tent(site, ropes, tent, route.steps) and every walk: List<Step> {
    if is_way_from_tent(site, ropes, tent, walk) { routes.is_no_worse(route.steps, walk) }
  }
}

pub fn from_tent(site: Site, ropes: [Rope], tent: Tent, door: Cell, onward: Route) -> Route {
  proved require tent.doorstep() == door and is_best_way(site, ropes, door, onward)
  claim is_best_from_tent(site, ropes, tent, result)

  first = step_out(tent, ropes, door)
  route = onward.after(first)
  prove route.steps[0] == first and route.steps[1..] == onward.steps
  prove every walk: List<Step> {
    if is_way_from_tent(site, ropes, tent, walk) { routes.is_no_worse(route.steps, walk) }
  } by {
    if is_way_from_tent(site, ropes, tent, walk) {
      prove walk[0] == first
      prove routes.is_no_worse(onward.steps, walk[1..])
    }
  }

  route
}

fn step_out(tent: Tent, ropes: [Rope], door: Cell) -> Step {
  proved require tent.doorstep() == door
  claim every step: Step { is_step_out(tent, ropes, step) == (step == result) }

  from = grid.cell_under(tent.entrance) else panic("the tent has to be inside the fence")
  Step { from, to: door, ropes: ropes_between(ropes, from, door), length: grid.cell_size }
}

// Returns a route for each cell.
pub fn best_ways(site: Site, ropes: [Rope]) -> List<Route?> {
  claim result.size == grid.cell_count
  claim every start: Cell { is_best_way(site, ropes, start, result[start]) }

  routes.best_routes(open_steps(site, ropes), site.field.tap)
}

fn has_room(solids: [Outline], from: Cell, to: Cell) -> Bool {
  claim result == every solid in solids { gets_past(solid, from, to) }

  path = stride(from, to)
  track = path.outline()
  (start, finish) = (geometry.square(path.from, elbow_room), geometry.square(path.to, elbow_room))
  solids.all(
    solid => solid.is_clear_of(start) and solid.is_clear_of(finish) and solid.is_clear_of(track)
  )
}

fn ropes_between(ropes: [Rope], from: Cell, to: Cell) -> Size {
  proved require are_adjacent(from, to)
  claim result == ropes.count(rope => goes_over(rope, from, to))

  path = stride(from, to)
  prove every rope in ropes {
    if rope.line() is some(line) { plane.are_askew(path, line) }
  } by {
    nobody_treads_on_a_rope(rope, from, to)
  }

  ropes.count(rope => rope.line() is some(line) and path.crosses(line))
}

fn step_toward(
  site: Site,
  solids: [Outline],
  ropes: [Rope],
  from: Cell,
  heading: Heading,
) -> Step? {
  proved require site.has_solids(solids)
  claim every step: Step {
    (result == step)
      == (step.from == from and heading_of(step) == heading and is_possible(site, ropes, step))
  }

  to = try grid.neighbor(from, heading)
  if not has_room(solids, from, to) { return none }
  Step { from, to, ropes: ropes_between(ropes, from, to), length: heading.stride }
}

fn open_steps(site: Site, ropes: [Rope]) -> List<Step> {
  claim every step: Step { result.has(step) == is_possible(site, ropes, step) }

  solids = site.solids()
  var steps = List<Step>()
  for from in 0..grid.cell_count {
    for tried, heading in Heading.all {
      invariant every step: Step {
        is_done = step.from < from or (step.from == from and Int(heading_of(step)) < tried)
        steps.has(step) == (is_done and is_possible(site, ropes, step))
      }

      if step_toward(site, solids, ropes, from, heading) is some(step) { steps.push(step) }
    }
  }

  steps
}
