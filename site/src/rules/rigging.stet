// How ropes find their anchors. They're thrown one at a time, in the order that the tents were
// pitched, and each takes the strongest anchor that's still free and within its reach.
import ./field { Field }
import ./geometry { Line, Point, distance_squared }
import ./grid { cell_size }
import ./plane { are_separated, is_outside }
import ./site { Site }

pub const reach = 2 * geometry.units_per_meter

// A peg is this much stronger when two tents share it, since each has hammered it home.
pub const sharing_bonus = 1

// An anchor is a tree, a stake, or a peg in some kind of soil. `limit` is the most ropes that it
// holds.
pub table Anchor | label: Str     | strength: u8 | limit: u8 {
  tree           | "Tree"         | 6            | 4
  stake          | "Storm stake"  | 5            | 3
  clay           | "Peg in clay"  | 4            | 3
  grass          | "Peg in grass" | 2            | 2
  mud            | "Peg in mud"   | 1            | 1
}

// Where a rope leaves its tent. `center` is the middle of that tent.
pub type Eyelet { pub readonly tent: Size, pub readonly corner: Point, pub readonly center: Point }
  claim grid.is_aligned(@corner)

// A rope that found no anchor hangs loose, and has no `end`.
pub type Rope { pub readonly eyelet: Eyelet, pub readonly end: Point? }
  claim if @end is some(end) {
    end != @eyelet.corner and grid.is_near(@eyelet.corner, reach, end)
  }

pub fn Rope.line(self) -> Line? { Line { from: @eyelet.corner, to: try @end } }

pub fn anchor_at(site: Site, spot: Point) -> Anchor {
  spec is_staked = any piece in site.gear {
    piece.kind == :stake and piece.outline.center() == spot
  }

  claim (result == :tree) == any tree in site.field.trees { tree.trunk == spot }
  claim (result == :stake) == (is_staked and result != :tree)
  claim (result, site.field.soil_at(spot)) is (:tree | :stake, _)
    | (:clay, :clay)
    | (:grass, :grass)
    | (:mud, :mud)

  if site.field.has_tree_at(spot) { return :tree }
  if site.has_stake_at(spot) { return :stake }
  match site.field.soil_at(spot) {
    :clay => :clay
    :grass => :grass
    :mud => :mud
  }
}

pub fn load_at(ropes: [Rope], spot: Point) -> Size { ropes.count(rope => rope.end == spot) }

// Whether there's a peg or a stake here that some other tent uses.
pub fn is_neighbors_peg(field: Field, ropes: [Rope], tent: Size, spot: Point) -> Bool {
  not field.has_tree_at(spot) and ropes.any(rope => rope.end == spot and rope.eyelet.tent != tent)
}

// How well an anchor at this spot holds the given tent.
pub fn strength_at(site: Site, ropes: [Rope], tent: Size, spot: Point) -> Int {
  spec anchor = anchor_at(site, spot)
  spec is_shared = any rope in ropes { rope.end == spot and rope.eyelet.tent != tent }
  claim result == anchor.strength + (if is_shared and anchor != :tree { 1 } else { 0 })

  bonus = if is_neighbors_peg(site.field, ropes, tent, spot) { sharing_bonus } else { 0 }
  Int(anchor_at(site, spot).strength) + bonus
}

// The tangent of 60 degrees is the square root of three.
spec fn is_within_swing(eyelet: Eyelet, spot: Point) -> Bool {
  outward = plane.arrow(eyelet.center, eyelet.corner)
  rope = plane.arrow(eyelet.corner, spot)
  (ahead, aside) = (plane.dot(outward, rope), plane.turn(outward, rope))
  ahead > 0 and aside * aside <= 3 * ahead * ahead
}

// A rope has to pull away from its tent, so it can swing only 60 degrees to either side.
fn Eyelet.faces(self, spot: Point) -> Bool {
  claim result == is_within_swing(self, spot)

  along =
    (@corner.x - @center.x) * (spot.x - @corner.x) + (@corner.y - @center.y) * (spot.y - @corner.y)
  along > 0
    and 4 * along * along >= distance_squared(@corner, @center) * distance_squared(@corner, spot)
}

// How far a spot is from where a tidy camper would put the peg, two cells straight out.
fn Eyelet.untidiness(self, spot: Point) -> Int {
  (dx, dy) = (@corner.x - @center.x, @corner.y - @center.y)
  longer = max(max(dx.abs(), dy.abs()), 1)
  across = spot.x - @corner.x - dx * 2 * cell_size / longer
  down = spot.y - @corner.y - dy * 2 * cell_size / longer
  across * across + down * down
}

// The rope may touch a tent, but its anchor may not.
spec fn keeps_off_tents(site: Site, corner: Point, end: Point) -> Bool {
  every tent in site.tents {
    are_separated(tent.outline.corners, [corner, end]) and is_outside(end, tent.outline.corners)
  }
}

fn misses_tents(site: Site, line: Line) -> Bool {
  require line.from != line.to
  claim result == keeps_off_tents(site, line.from, line.to)

  rope = line.outline()
  site.tents.all(tent => tent.outline.is_clear_of(rope) and not tent.outline.covers(line.to))
}

// The rope keeps off the tap's paving, and off every tree but the one that it's tied to.
spec fn keeps_off_scenery(field: Field, corner: Point, end: Point) -> Bool {
  are_separated(field.paving.corners, [corner, end]) and every tree in field.trees {
    tree.trunk == end or are_separated(tree.roots.corners, [corner, end])
  }
}

fn misses_scenery(field: Field, line: Line) -> Bool {
  require line.from != line.to
  claim result == keeps_off_scenery(field, line.from, line.to)

  rope = line.outline()
  field.paving.is_clear_of(rope)
    and field.trees.all(tree => tree.trunk == line.to or tree.roots.is_clear_of(rope))
}

// No point of the rope but the corner that it starts from touches a board or a windbreak.
spec fn keeps_off_gear(site: Site, corner: Point, end: Point) -> Bool {
  every piece in site.gear {
    if piece.kind is :board | :windbreak {
      not plane.meets_box(Line { from: corner, to: end }, piece.outline.low, piece.outline.high)
    }
  }
}

pub fn misses_gear(site: Site, line: Line) -> Bool {
  claim result == keeps_off_gear(site, line.from, line.to)

  site.gear.all(
    piece => piece.kind == :stake or line.misses_box(piece.outline.low, piece.outline.high)
  )
}

// README.md's rule, with its own numbers. The field is 16 m by 11 m, at 20 units to the meter.
spec fn is_within_reach(site: Site, eyelet: Eyelet, spot: Point) -> Bool {
  claim if result { grid.is_near(eyelet.corner, reach, spot) }

  rope = plane.arrow(eyelet.corner, spot)
  0 < spot.x < 320
    and 0 < spot.y < 220
    and spot.x % 10 == 0
    and spot.y % 10 == 0
    and plane.dot(rope, rope) <= 40 * 40
    and is_within_swing(eyelet, spot)
    and keeps_off_tents(site, eyelet.corner, spot)
    and keeps_off_scenery(site.field, eyelet.corner, spot)
    and keeps_off_gear(site, eyelet.corner, spot)
}

pub fn can_reach(site: Site, eyelet: Eyelet, spot: Point) -> Bool {
  claim result == is_within_reach(site, eyelet, spot)

  line = Line { from: eyelet.corner, to: spot }
  grid.is_grid_point(spot)
    and distance_squared(eyelet.corner, spot) <= reach * reach
    and eyelet.faces(spot)
    and misses_tents(site, line)
    and misses_scenery(site.field, line)
    and misses_gear(site, line)
}

// Whether a rope could be tied here, once the `earlier` ropes have taken their places.
spec fn is_free_in_reach(site: Site, earlier: [Rope], eyelet: Eyelet, spot: Point) -> Bool {
  is_within_reach(site, eyelet, spot)
    and earlier.count(rope => rope.end == spot) < anchor_at(site, spot).limit
}

fn is_on_offer(site: Site, earlier: [Rope], eyelet: Eyelet, spot: Point) -> Bool {
  claim result == is_free_in_reach(site, earlier, eyelet, spot)

  can_reach(site, eyelet, spot) and load_at(earlier, spot) < anchor_at(site, spot).limit
}

// The rope took a free anchor within its reach, and no other was stronger, or as strong and tidier.
// It's loose only if there was none at all.
pub spec fn is_best_pick(site: Site, earlier: [Rope], rope: Rope) -> Bool {
  eyelet = rope.eyelet
  end = rope.end else return every spot: Point { not is_free_in_reach(site, earlier, eyelet, spot) }
  is_free_in_reach(site, earlier, eyelet, end) and every spot: Point {
    if is_free_in_reach(site, earlier, eyelet, spot) {
      is_no_worse(site, earlier, eyelet, end, spot)
    }
  }
}

spec fn is_no_worse(site: Site, earlier: [Rope], eyelet: Eyelet, end: Point, spot: Point) -> Bool {
  taken = strength_at(site, earlier, eyelet.tent, end)
  passed_over = strength_at(site, earlier, eyelet.tent, spot)
  taken > passed_over
    or (taken == passed_over and eyelet.untidiness(end) <= eyelet.untidiness(spot))
}

pub spec fn all_picked_best(site: Site, ropes: [Rope]) -> Bool {
  every turn in 0..ropes.size { is_best_pick(site, ropes[..turn], ropes[turn]) }
}

pub spec fn none_overloaded(site: Site, ropes: [Rope]) -> Bool {
  every spot: Point {
    ropes.count(rope => rope.end == spot) <= anchor_at(site, spot).limit
  }
}

pub spec fn none_through_tents(site: Site, ropes: [Rope]) -> Bool {
  every rope in ropes {
    if rope.end is some(end) {
      every tent in site.tents {
        are_separated(tent.outline.corners, [rope.eyelet.corner, end])
      }
    }
  }
}

pub spec fn none_through_scenery(field: Field, ropes: [Rope]) -> Bool {
  every rope in ropes {
    if rope.end is some(end) { keeps_off_scenery(field, rope.eyelet.corner, end) }
  }
}

pub spec fn none_touch_gear(site: Site, ropes: [Rope]) -> Bool {
  every rope in ropes {
    if rope.end is some(end) { keeps_off_gear(site, rope.eyelet.corner, end) }
  }
}

spec fn is_tidiest_first(eyelet: Eyelet, spots: [Point]) -> Bool {
  every later in 0..spots.size {
    every earlier in 0..later {
      eyelet.untidiness(spots[earlier]) <= eyelet.untidiness(spots[later])
    }
  }
}

// Lists every spot that's on offer, with the tidiest first.
fn offers(site: Site, earlier: [Rope], eyelet: Eyelet) -> List<Point> {
  claim every spot: Point {
    result.has(spot) == is_free_in_reach(site, earlier, eyelet, spot)
  }

  claim is_tidiest_first(eyelet, result)

  near = grid.points_near(eyelet.corner, reach)
  var spots = near.filter(spot => is_on_offer(site, earlier, eyelet, spot))
  spots.sort_by(spot => eyelet.untidiness(spot))
  spots
}

// Of equally strong anchors, the first wins.
fn strongest(site: Site, earlier: [Rope], eyelet: Eyelet, spots: [Point]) -> Point? {
  proved require is_tidiest_first(eyelet, spots)
  claim (result is none) == spots.is_empty()
  claim if result is some(best) {
    spots.has(best) and every spot in spots { is_no_worse(site, earlier, eyelet, best, spot) }
  }

  spots.max_by(spot => strength_at(site, earlier, eyelet.tent, spot))
}

fn throw_rope(site: Site, earlier: [Rope], eyelet: Eyelet) -> Rope {
  claim result.eyelet == eyelet and is_best_pick(site, earlier, result)

  Rope { eyelet, end: strongest(site, earlier, eyelet, offers(site, earlier, eyelet)) }
}

pub fn eyelets(site: Site) -> List<Eyelet> {
  // Each corner of each tent has one, and they come in the order that the tents were pitched.
  claim every index, tent in site.tents {
    result.filter(eyelet => eyelet.tent == index).map(eyelet => eyelet.corner)
      == tent.outline.corners
  }

  claim every turn in 1..result.size { result[turn - 1].tent <= result[turn].tent }
  claim every eyelet in result {
    eyelet.tent < site.tents.size and eyelet.center == site.tents[eyelet.tent].outline.center()
  }

  var found = List<Eyelet>()
  for index, tent in site.tents {
    for corner in tent.outline.corners {
      found.push(Eyelet { tent: index, corner, center: tent.outline.center() })
    }
  }

  found
}

// Throws every rope afresh, so a rope that a new tent would stand on finds another anchor.
pub fn rig(site: Site) -> List<Rope> {
  claim result.map(rope => rope.eyelet) == eyelets(site)
  claim all_picked_best(site, result)
  claim none_overloaded(site, result)
  claim none_through_tents(site, result)
  claim none_through_scenery(site.field, result)
  claim none_touch_gear(site, result)

  var ropes = List<Rope>()
  for eyelet in eyelets(site) {
    // Each throw keeps all of the rope rules.
    invariant all_picked_best(site, ropes)
      and none_overloaded(site, ropes)
      and none_through_tents(site, ropes)
      and none_through_scenery(site.field, ropes)
      and none_touch_gear(site, ropes)

    ropes.push(throw_rope(site, ropes, eyelet))
  }

  ropes
}
