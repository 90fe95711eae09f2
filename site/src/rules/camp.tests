import random
import ./field { Patch }
import ./gear { Placing }
import ./geometry { Point }
import ./grid
import ./tents { Placement, Shape }

fn pyramid(column: tents.Column, row: tents.Row, turns: tents.QuarterTurns = 0) -> Tent {
  Tent(:pyramid, Placement { column, row, turns })
}

fn camp_of(standing: List<Tent>) -> Camp {
  Camp(Site { field: Field(Point(105, 195), trees: [Tree(Point(250, 50))]), tents: standing })
}

// Pitches tents at random until ten are standing, and then places any gear at random too.
fn crowded_camp(seed: Int, pieces: Int) -> Camp {
  var rng = random.new(seed)
  var camp = Camp(Site { field: field.generate(edit rng) })
  while camp.site.tents.size < 10 {
    placement = Placement { column: rng.below(32), row: rng.below(22), turns: rng.below(4) }
    camp = camp.with_tent(Tent(Shape.all[rng.below(6)], placement)) catch _ { continue }
  }

  while camp.site.gear.size < pieces {
    kind = Kind.all[camp.site.gear.size % 3]
    placing = Placing {
      kind,
      column: rng.below(33),
      row: rng.below(23),
      is_turned: rng.chance(0.5),
    }

    camp = camp.with_piece(Piece(placing)) catch _ { continue }
  }

  camp
}

test "a camper whose door faces the tap walks straight to it" {
  route = camp_of([pyramid(10, 10)]).routes[0]
  expect (route.ropes, route.length) == (0, 80)
}

test "a camper walks round ropes that can be walked round" {
  // From (10, 9), it's out past the peg at (7, 7), down to the one at (7, 14), and on to (10, 19).
  route = camp_of([pyramid(11, 11, turns: 2)]).routes[0]
  expect route.ropes == 0
  expect route.length == 7 * 14 + 10 * 10
}

test "a camper walks round a tree, whichever of the three it is" {
  // The tree at (100, 160) covers columns 9 and 10, so the walk down column 10 swerves into 11.
  var trees: List<Tree> = [Tree(Point(250, 50)), Tree(Point(250, 150))]
  trees.insert(each(0..3), Tree(Point(100, 160)))
  camp = Camp(Site { field: Field(Point(105, 195), trees: trees), tents: [pyramid(10, 6)] })
  expect (camp.routes[0].ropes, camp.routes[0].length) == (0, 10 * 10 + 2 * 14)
}

test "ropes that share a peg across a doorway have to be stepped over" {
  // Two pyramids face each other, and share the pegs on both sides of the yard between them.
  camp = camp_of([pyramid(10, 5), pyramid(11, 13, turns: 2)])
  expect camp.routes.map(route => route.ropes) == [1, 1]
}

test "a rope along the front wall has to be stepped over" {
  clay = Patch { center: Point(80, 120), radius: 5, soil: :clay }
  ground = Field(Point(105, 195), patches: [clay])
  camp = Camp(Site { field: ground, tents: [pyramid(10, 10), pyramid(13, 13)] })
  expect (camp.ropes[4].eyelet.corner, camp.ropes[4].end) == (Point(120, 120), some(clay.center))
  expect camp.routes[0].ropes == 1
}

test "a tent can't stand on anything" {
  expect camp_of([pyramid(0, 5)]) fails Obstacle.fence
  expect camp_of([pyramid(25, 5)]) fails Obstacle.tree
  expect camp_of([pyramid(10, 17)]) fails Obstacle.tap
  expect camp_of([pyramid(3, 3), pyramid(10, 10), pyramid(12, 12)]) fails Obstacle.tent(1)
}

test "a door can't be blocked, whichever tent came first" {
  expect camp_of([pyramid(20, 20)]) fails Obstacle.walled_in(0)
  expect camp_of([pyramid(10, 5), pyramid(10, 8)]) fails Obstacle.walled_in(0)
  expect camp_of([pyramid(10, 8), pyramid(10, 5)]) fails Obstacle.walled_in(1)
}

test "nobody squeezes between two tents that touch at a corner" {
  expect camp_of([pyramid(5, 1, turns: 1), pyramid(1, 4)]) fails Obstacle.walled_in(0)
}

// Counts crossings by solving for where two lines meet, which isn't how the rules do it.
fn meets(a: Point, b: Point, c: Point, d: Point) -> Bool {
  divisor = F64((b.x - a.x) * (d.y - c.y) - (b.y - a.y) * (d.x - c.x))
  along_first = F64((c.x - a.x) * (d.y - c.y) - (c.y - a.y) * (d.x - c.x)) / divisor
  along_second = F64((c.x - a.x) * (b.y - a.y) - (c.y - a.y) * (b.x - a.x)) / divisor
  0.0 <= along_first <= 1.0 and 0.0 <= along_second <= 1.0
}

test "in a crowded camp, walkers keep out of tents and count every rope that they meet" {
  set_time_limit(2m)
  camp = crowded_camp(each(1, 2, 3), each(0, 9))
  for index, route in camp.routes {
    // There's no rope between the middle of the tent and the start of the walk.
    (bed, start) = (camp.site.tents[index].outline.center(), grid.footing(route.steps[0].from))
    expect not camp.ropes.any(
      rope => rope.end is some(end) and meets(bed, start, rope.eyelet.corner, end)
    )

    for step in route.steps {
      (from, to) = (grid.footing(step.from), grid.footing(step.to))
      expect camp.site.solids().all(solid => not solid.covers(to))
      expect step.ropes == camp.ropes.count(
        rope => rope.end is some(end) and meets(from, to, rope.eyelet.corner, end)
      )
    }
  }
}

test "in a crowded camp, no rope touches a board or a windbreak after its corner" {
  set_time_limit(2m)
  camp = crowded_camp(each(0..30), 9)
  for piece in camp.site.gear.filter(it => it.kind != :stake) {
    (low, high) = (piece.outline.low, piece.outline.high)
    for line in camp.ropes.filter_map(rope => rope.line()) {
      // A rope spans at most four cells, so it meets each grid line at a twelfth of its length.
      for part in 1..=12 {
        x = line.from.x * (12 - part) + line.to.x * part
        y = line.from.y * (12 - part) + line.to.y * part
        expect not (12 * low.x <= x <= 12 * high.x and 12 * low.y <= y <= 12 * high.y)
      }
    }
  }
}

type Mirror = left_for_right | top_for_bottom

fn Mirror.point(self, point: Point) -> Point {
  match self {
    :left_for_right => Point(grid.width - point.x, point.y)
    :top_for_bottom => Point(point.x, grid.height - point.y)
  }
}

// A tent is the same on both sides of its door, so its mirror image is another placement of it.
fn Mirror.tent(self, tent: Tent) -> Tent {
  for cell in 0..grid.cell_count {
    for turns in 0..4 {
      image = Tent(tent.shape, Placement.over(cell, turns))
      if (image.entrance, image.doormat) == (@point(tent.entrance), @point(tent.doormat)) {
        return image
      }
    }
  }

  panic("every tent has a mirror image")
}

fn Mirror.piece(self, piece: Piece) -> Piece {
  (a, b) = (@point(piece.outline.low), @point(piece.outline.high))

  // A stake's head reaches one unit past its grid point.
  (column, row) = ((min(a.x, b.x) + 1) / 10, (min(a.y, b.y) + 1) / 10)
  Piece(Placing { kind: piece.kind, column, row, is_turned: (a.y - b.y).abs() == 40 })
}

test "in a camp's mirror image, everyone crosses as many ropes and walks as far" (
  seed: Int,
  has_gear: Bool,
) {
  set_time_limit(2m)
  camp = crowded_camp(seed, if has_gear { 9 } else { 0 })
  for mirror in Mirror.all {
    trees = camp.site.field.trees.map(tree => Tree(mirror.point(tree.trunk)))
    image = Site {
      field: Field(mirror.point(grid.middle(camp.site.field.tap)), trees: trees),
      tents: camp.site.tents.map(tent => mirror.tent(tent)),
      gear: camp.site.gear.map(piece => mirror.piece(piece)),
    }

    ropes = camp.ropes.map(rope => rigging.moved(rope, point => mirror.point(point)))
    expect routes_to_tap(image, ropes).map(route => (route.ropes, route.length))
      == camp.routes.map(route => (route.ropes, route.length))
  }
}
