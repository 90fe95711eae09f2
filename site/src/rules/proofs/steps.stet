// Facts about steps on the grid, which the proofs about walks need.
part of footpaths

spec fn heading_of(step: Step) -> Heading? {
  way = plane.arrow(footing(step.from), footing(step.to))
  match (way.x, way.y) {
    (0, -10) => :north
    (10, -10) => :northeast
    (10, 0) => :east
    (10, 10) => :southeast
    (0, 10) => :south
    (-10, 10) => :southwest
    (-10, 0) => :west
    (-10, -10) => :northwest
    else => none
  }
}

// The order in which `open_steps` tries them.
spec fn rank(heading: Heading?) -> Int {
  if heading is some(way) { Int(way) } else { 8 }
}

spec fn are_adjacent(from: Stance, to: Stance) -> Bool {
  way = plane.arrow(footing(from), footing(to))
  (way.x.abs(), way.y.abs()) is (10, 0) | (0, 10) | (10, 10) | (0, 2)
}

// No walker stands on a rope or steps exactly over its end, so a step either crosses a rope
// outright or misses it.
pub proof fn nobody_treads_on_a_rope(rope: Rope, from: Stance, to: Stance) {
  require are_adjacent(from, to)
  claim if rope.line() is some(line) { plane.are_askew(stride(from, to), line) }

  if rope.line() is some(line) {
    // The rope misses where the step starts.
    misses_footing(line, from)

    // It misses where the step ends too.
    misses_footing(line, to)
  }
}

proof fn misses_footing(line: Line, stance: Stance) {
  require grid.is_aligned(line.from)
    and grid.is_near(line.from, 40, line.to)
    and line.from != line.to
  claim plane.offset(line, footing(stance)) != 0

  (across, down) = ((line.to.x - line.from.x) / 10, (line.to.y - line.from.y) / 10)
  cell = stance / 2
  (columns, rows) = (cell % 32 - line.from.x / 10, cell / 32 - line.from.y / 10)
  never_parallel(across, down, columns, rows, 4 + stance % 2 * 2)
}

// A line between grid points would have to run five cells across to pass through a footing.
proof fn never_parallel(across: Int, down: Int, columns: Int, rows: Int, inset: Int) {
  require inset is 4 | 6
  require -4 <= across <= 4 and (across != 0 or down != 0)
  claim plane.turn(
    Arrow { x: 10 * across, y: 10 * down },
    Arrow { x: 10 * columns + 5, y: 10 * rows + inset },
  ) != 0
}

spec fn recounted(ropes: [Rope], step: Step) -> Step {
  Step { ..step, ropes: ropes.count(rope => goes_over(rope, step.from, step.to)) }
}

proof fn same_cells_lead(start: Stance, goal: grid.Cell, walk: [Step], other: [Step]) {
  require routes.leads(start, goal, walk) and other.size == walk.size
  require every index, step in walk {
    other[index].from == step.from and other[index].to == step.to
  }

  claim routes.leads(start, goal, other)

  if walk.size > 0 { same_cells_lead(walk[0].to, goal, walk[1..], other[1..]) }
}

// Any way to the tap is still a way once the ropes are up, since they can be stepped over.
pub proof fn ropes_never_bar_the_way(site: Site, ropes: [Rope], start: Stance) {
  spec is_barred = every walk: List<Step> { not is_way_to_tap(site, ropes, start, walk) }
  claim every walk: List<Step> {
    if is_way_to_tap(site, [], start, walk) { not is_barred }
  } by {
    careful = walk.map(step => recounted(ropes, step))
    same_cells_lead(start, site.field.tap, walk, careful)
    prove is_way_to_tap(site, ropes, start, careful)
  }
}

// A camper's route is still a way to the tap when there's less gear, and no ropes.
pub proof fn less_gear_walls_nobody_in(
  site: Site,
  cleared: Site,
  ropes: [Rope],
  tent: Tent,
  route: Route,
) {
  require is_best_from_tent(site, ropes, tent, route)
  require cleared.field == site.field and cleared.tents == site.tents
  require every piece in cleared.gear { site.gear.has(piece) }
  claim not is_walled_in(cleared, tent)

  (start, walk) = (route.steps[0].to, route.steps[1..])
  bare = walk.map(step => recounted([], step))
  same_cells_lead(start, site.field.tap, walk, bare)
  prove is_way_to_tap(cleared, [], start, bare)
}

pub proof fn sets_out_indoors(site: Site, ropes: [Rope], tent: Tent, route: Route) {
  require is_best_from_tent(site, ropes, tent, route)
  claim route.steps.size > 0
    and not plane.is_outside(footing(route.steps[0].from), tent.outline.corners)

  start = footing(route.steps[0].from)
  prove start.x == tent.entrance.x and (start.y - tent.entrance.y).abs() == 1
  plane.walls_shut_out(start, tent.outline.corners)
}

spec fn clears_site(site: Site, from: Stance, to: Stance) -> Bool {
  (every tent in site.tents { gets_past(tent.outline, from, to) })
    and (every tree in site.field.trees { gets_past(tree.roots, from, to) })
    and gets_past_windbreaks(site, from, to)
}

// A step from here that gets past these solids gets past all of the site's.
spec fn are_all_that_matter(site: Site, solids: [Outline], from: Stance) -> Bool {
  every to: Stance {
    if are_adjacent(from, to) {
      clears_site(site, from, to) == every solid in solids { gets_past(solid, from, to) }
    }
  }
}

proof fn far_solids_are_missed(site: Site, solids: [Outline], from: Stance) {
  require site.has_solids(solids)
  claim are_all_that_matter(
    site,
    solids.filter(solid => is_near(footing(from), solid.low, solid.high)),
    from,
  )

  prove every to: Stance {
    every solid in solids {
      if are_adjacent(from, to) and not is_near(footing(from), solid.low, solid.high) {
        gets_past(solid, from, to)
      }
    }
  } by {
    if are_adjacent(from, to) and not is_near(footing(from), solid.low, solid.high) {
      far_solid_is_missed(solid, from, to)
    }
  }
}

proof fn far_solid_is_missed(solid: Outline, from: Stance, to: Stance) {
  require are_adjacent(from, to) and not is_near(footing(from), solid.low, solid.high)
  claim gets_past(solid, from, to)

  // Both ends of the step are beyond the same side of the solid's box, and so is the line between.
  geometry.box_separates(solid, body_in(from))
  geometry.box_separates(solid, body_in(to))
  geometry.box_separates(solid, [footing(from), footing(to)])
}

proof fn far_ropes_are_missed(ropes: [Rope], from: Stance, to: Stance) {
  require are_adjacent(from, to)

  spec near = ropes.filter(rope => is_rope_near(footing(from), rope))
  claim near.count(rope => goes_over(rope, from, to))
    == ropes.count(rope => goes_over(rope, from, to))

  prove every rope in ropes {
    if goes_over(rope, from, to) { is_rope_near(footing(from), rope) }
  } by {
    if rope.line() is some(line) { crossing_lines_overlap(stride(from, to), line) }
  }
}

// Where two lines cross is between the ends of both.
proof fn crossing_lines_overlap(a: Line, b: Line) {
  claim if plane.cut_across(a, b) {
    spans_overlap(a.from.x, a.to.x, b.from.x, b.to.x)
      and spans_overlap(a.from.y, a.to.y, b.from.y, b.to.y)
  }

  if plane.cut_across(a, b) {
    (p, q) = (plane.offset(b, a.from), plane.offset(b, a.to))
    (r, s) = (plane.offset(a, b.from), plane.offset(a, b.to))

    // The crossing is a blend of the ends of `a`, and also of the ends of `b`.
    prove p - q == s - r
    prove p * a.to.x - q * a.from.x == s * b.from.x - r * b.to.x
    prove p * a.to.y - q * a.from.y == s * b.from.y - r * b.to.y
    if p > 0 {
      equal_blends_overlap(-q, p, s, -r, a.from.x, a.to.x, b.from.x, b.to.x)
      equal_blends_overlap(-q, p, s, -r, a.from.y, a.to.y, b.from.y, b.to.y)
    } else {
      equal_blends_overlap(q, -p, -s, r, a.from.x, a.to.x, b.from.x, b.to.x)
      equal_blends_overlap(q, -p, -s, r, a.from.y, a.to.y, b.from.y, b.to.y)
    }
  }
}

spec fn spans_overlap(a: Int, b: Int, c: Int, d: Int) -> Bool {
  min(a, b) <= max(c, d) and min(c, d) <= max(a, b)
}

proof fn equal_blends_overlap(p: Int, q: Int, r: Int, s: Int, a: Int, b: Int, c: Int, d: Int) {
  require p > 0 and q > 0 and r > 0 and s > 0 and p + q == r + s
  require p * a + q * b == r * c + s * d
  claim spans_overlap(a, b, c, d)
}
