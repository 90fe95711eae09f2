// Facts about steps on the grid, which the proofs about walks need.
part of footpaths

spec fn heading_of(step: Step) -> Heading? {
  way = plane.arrow(footing(step.from), footing(step.to))
  match (way.x, way.y) {
    (0, -10) => :north
    (10, -10) => :northeast
    (10, 0) => :east
    (10, 10) => :southeast
    (0, 10) => :south
    (-10, 10) => :southwest
    (-10, 0) => :west
    (-10, -10) => :northwest
    else => none
  }
}

// The order in which `open_steps` tries them.
spec fn rank(heading: Heading?) -> Int {
  if heading is some(way) { Int(way) } else { 8 }
}

spec fn are_adjacent(from: Stance, to: Stance) -> Bool {
  way = plane.arrow(footing(from), footing(to))
  (way.x.abs(), way.y.abs()) is (10, 0) | (0, 10) | (10, 10) | (0, 2)
}

// No walker stands on a rope or steps exactly over its end, so a step either crosses a rope
// outright or misses it.
pub proof fn nobody_treads_on_a_rope(rope: Rope, from: Stance, to: Stance) {
  require are_adjacent(from, to)
  claim if rope.line() is some(line) { plane.are_askew(stride(from, to), line) }

  if rope.line() is some(line) {
    // The rope misses where the step starts.
    misses_footing(line, from)

    // It misses where the step ends too.
    misses_footing(line, to)
  }
}

proof fn misses_footing(line: Line, stance: Stance) {
  require grid.is_aligned(line.from)
    and grid.is_near(line.from, 40, line.to)
    and line.from != line.to
  claim plane.offset(line, footing(stance)) != 0

  (across, down) = ((line.to.x - line.from.x) / 10, (line.to.y - line.from.y) / 10)
  cell = stance / 2
  (columns, rows) = (cell % 32 - line.from.x / 10, cell / 32 - line.from.y / 10)
  never_parallel(across, down, columns, rows, 4 + stance % 2 * 2)
}

// A line between grid points would have to run five cells across to pass through a footing.
proof fn never_parallel(across: Int, down: Int, columns: Int, rows: Int, inset: Int) {
  require inset is 4 | 6
  require -4 <= across <= 4 and (across != 0 or down != 0)
  claim plane.turn(
    Arrow { x: 10 * across, y: 10 * down },
    Arrow { x: 10 * columns + 5, y: 10 * rows + inset },
  ) != 0
}

spec fn recounted(ropes: [Rope], step: Step) -> Step {
  Step { ..step, ropes: ropes.count(rope => goes_over(rope, step.from, step.to)) }
}

proof fn same_cells_lead(start: Stance, goal: grid.Cell, walk: [Step], other: [Step]) {
  require routes.leads(start, goal, walk) and other.size == walk.size
  require every index, step in walk {
    other[index].from == step.from and other[index].to == step.to
  }

  claim routes.leads(start, goal, other)

  if walk.size > 0 { same_cells_lead(walk[0].to, goal, walk[1..], other[1..]) }
}

// Any way to the tap is still a way once the ropes are up, since they can be stepped over.
pub proof fn ropes_never_bar_the_way(site: Site, ropes: [Rope], start: Stance) {
  spec is_barred = every walk: List<Step> { not is_way_to_tap(site, ropes, start, walk) }
  claim every walk: List<Step> {
    if is_way_to_tap(site, [], start, walk) { not is_barred }
  } by {
    careful = walk.map(step => recounted(ropes, step))
    same_cells_lead(start, site.field.tap, walk, careful)
    prove is_way_to_tap(site, ropes, start, careful)
  }
}

pub proof fn sets_out_indoors(site: Site, ropes: [Rope], tent: Tent, route: Route) {
  require is_best_from_tent(site, ropes, tent, route)
  claim route.steps.size > 0
    and not plane.is_outside(footing(route.steps[0].from), tent.outline.corners)

  start = footing(route.steps[0].from)
  prove start.x == tent.entrance.x and (start.y - tent.entrance.y).abs() == 1
  prove not plane.is_beyond_a_wall(start, tent.outline.corners)
  plane.walls_shut_out(start, tent.outline.corners)
}
