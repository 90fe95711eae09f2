import ./camp { Camp, Obstacle }
import ./festival { Festival }
import ./reviews { Review }
import ./rigging
import ./site { Site }
import ./tents { Placement, Shape, Tent }

// Columns and rows are in half meters, so 4.5 m east and 2.5 m south is column 9 and row 5.
fn piece(kind: Kind, column: Column, row: Row, is_turned: Bool = false) -> Piece {
  Piece(Placing { kind, column, row, is_turned })
}

fn tent(shape: Shape, column: Column, row: Row, turns: tents.QuarterTurns = 0) -> Tent {
  Tent(shape, Placement { column, row, turns })
}

// Field 1, with Jun's dome from column 11 to 16 and from row 5 to 9. The paving runs from (18, 10)
// to (21, 13), and a tree from (7, 3) to (9, 5).
fn juns_camp() -> Camp {
  Camp(Site { field: Festival(1).field, tents: [tent(:dome, 13, 7)] })
}

fn refusal(camp: Camp, placed: Piece) -> Obstacle? {
  _ = camp.with_piece(placed) catch obstacle { return obstacle }
  none
}

test "a board or a windbreak is 2 m by 0.5 m, either way round" {
  (is_turned, high) = each((false, Point(160, 120)), (true, Point(130, 150)))
  outline = piece(each(Kind.board, Kind.windbreak), 12, 11, is_turned: is_turned).outline
  expect (outline.low, outline.high) == (Point(120, 110), high)
}

test "a piece is held as near to the pointer as the grid and the fence allow" (
  kind: Kind,
  is_turned: Bool,
  cell: grid.Cell,
  offset: u8,
) {
  spot = Point(cell % 32 * 10 + offset % 10, cell / 32 * 10 + offset / 10 % 10)
  outline = Piece(Placing.near(kind, spot, is_turned)).outline
  middle = outline.center()
  expect kind == :stake or grid.is_in_field(outline)
  expect (middle.x - spot.x).abs() <= 5 or outline.low.x == 0 or outline.high.x == grid.width
  expect (middle.y - spot.y).abs() <= 5 or outline.low.y == 0 or outline.high.y == grid.height
}

test "a stake may not touch the fence, a tent, the paving or a tree" {
  camp = juns_camp()
  spots = [(0, 5), (32, 5), (5, 0), (5, 22), (13, 5), (18, 10), (7, 4), (8, 4), (1, 1), (31, 21)]
  expect spots.map(((column, row)) => refusal(camp, piece(:stake, column, row)))
    == [:fence, :fence, :fence, :fence, :tent(0), :tap, :tree, :tree, none, none]
}

test "a stake keeps over half a meter from a trunk, so it can go at a corner of the roots" {
  camp = juns_camp()
  around = [2, 3, 4, 5, 6].map(
    row => [6, 7, 8, 9, 10]
      .map(column => if refusal(camp, piece(:stake, column, row)) == :tree { "x" } else { "." })
      .join(" ")
  )
  expect around == [
    ". . . . .",
    ". . x . .",
    ". x x x .",
    ". . x . .",
    ". . . . .",
  ]
}

test "a stake's head overlaps a tent just when its point is in the tent or on its edge" {
  outline = tent(each(Shape.all), 15, 10, turns: each(0..4)).outline
  for spot in grid.points_near(outline.center(), 60) {
    head = piece(:stake, spot.x / cell_size, spot.y / cell_size).outline
    expect outline.is_clear_of(head) == not outline.covers(spot)
  }
}

test "a board or a windbreak may touch the fence, a tent, the paving or a tree, but not overlap" {
  (camp, kind) = (juns_camp(), each(Kind.board, Kind.windbreak))
  touching = [(0, 0), (28, 21), (12, 4), (14, 10), (9, 3)]
  expect touching.all(((column, row)) => refusal(camp, piece(kind, column, row)) is none)
  overlapping = [(29, 0), (0, 22), (12, 5), (15, 10), (8, 3)]
  expect overlapping.map(((column, row)) => refusal(camp, piece(kind, column, row)))
    == [:fence, :fence, :tent(0), :tap, :tree]
}

test "boards and windbreaks may touch each other, but not cross" {
  (first, second) = (each(Kind.board, Kind.windbreak), each(Kind.board, Kind.windbreak))
  camp = juns_camp().with_piece(piece(first, 24, 10))
  expect refusal(camp, piece(second, 25, 11, is_turned: true)) is none
  expect refusal(camp, piece(second, 25, 9, is_turned: true)) == :gear(first)
}

test "a stake and another piece may not touch, whichever came first" {
  (stake, other) = (piece(:stake, 9, 5), each(piece(:board, 5, 5), piece(:windbreak, 7, 5)))
  expect refusal(juns_camp().with_piece(stake), other) == :gear(:stake)
  expect refusal(juns_camp().with_piece(other), stake) == :gear(other.kind)
  expect refusal(juns_camp().with_piece(stake), stake) == :gear(:stake)
  expect refusal(juns_camp().with_piece(stake), piece(:stake, 10, 5)) is none
}

test "a later tent may touch a board or a windbreak, but not a stake" {
  // The pyramid runs from (24, 8) to (27, 11).
  (camp, pyramid, kind) = (juns_camp(), tent(:pyramid, 25, 9), each(Kind.board, Kind.windbreak))
  expect camp.with_piece(piece(kind, 27, 9)).with_tent(pyramid).site.tents.size == 2
  expect camp.with_piece(piece(kind, 26, 9)).with_tent(pyramid) fails Obstacle.gear(kind)
  expect camp.with_piece(piece(:stake, 28, 9)).with_tent(pyramid).site.tents.size == 2
  expect camp.with_piece(piece(:stake, 27, 9)).with_tent(pyramid) fails Obstacle.gear(:stake)
}

// One camper's reviews of the three nights.
fn weekend_of(camp: Camp, camper: Size) -> List<Review> {
  Festival(1).days.map(day => reviews.review_all(camp, day.wind)[camper])
}

fn holds(camp: Camp) -> List<Int> {
  List.filled_by(camp.site.tents.size, camper => Int(weekend_of(camp, camper)[0].hold))
}

fn stars(camp: Camp, camper: Size) -> List<Int> {
  weekend_of(camp, camper).map(review => Int(review.stars()))
}

test "with no gear, Jun is snug, then flaps, and then is blown flat" {
  expect weekend_of(juns_camp(), 0)
    == [8, 12, 20].map(pull => Review { hold: 16, pull, ropes: 0, length: 92 })
  expect stars(juns_camp(), 0) == [5, 3, 0]
}

test "a stake draws the ropes that can reach it, and keeps Jun up on Sunday" {
  camp = juns_camp().with_piece(piece(:stake, 9, 5))
  expect camp.ropes.filter(rope => rope.end == Point(90, 50)).map(rope => rope.eyelet.corner)
    == [Point(120, 50), Point(110, 70)]
  expect holds(camp) == [22] and stars(camp, 0) == [5, 3, 3]
}

test "a stake takes three ropes, and is stronger by one when tents share it" {
  camp =
    juns_camp().with_tent(tent(:ridge, 20, 5, turns: 3)).with_tent(tent(:pyramid, 14, 14, turns: 3))
  expect holds(camp) == [18, 14, 14]
  (staked, spot) = (camp.with_piece(piece(:stake, 18, 9)), Point(180, 90))
  within_reach = staked.ropes.filter(rope => rigging.can_reach(staked.site, rope.eyelet, spot))
  expect within_reach.map(rope => (Int(rope.eyelet.tent), rope.end == spot))
    == [(0, true), (0, true), (1, true), (2, false)]
  expect rigging.strength_at(staked.site, staked.ropes, each(0, 1), spot) == 6
  expect holds(staked) == [24, 17, 13]
}

test "a stake is as strong in any soil, and can go where a peg is" {
  // Jun has pegs in grass and in clay at the first two, and the last is in the mud by the tap.
  (column, row, soil) =
    each((9, 7, rigging.Anchor.grass), (15, 12, rigging.Anchor.clay), (17, 11, rigging.Anchor.mud))
  spot = Point(column * cell_size, row * cell_size)
  expect rigging.anchor_at(juns_camp().site, spot) == soil
  camp = juns_camp().with_piece(piece(:stake, column, row))
  expect rigging.load_at(camp.ropes, spot) > 0
  expect rigging.strength_at(camp.site, camp.ropes, 0, spot) == 5
}

fn end_of_rope(camp: Camp, corner: Point) -> Point? {
  rope = camp.ropes.first_where(it => it.eyelet.corner == corner) else panic("no such corner")
  rope.end
}

test "a board moves a rope out of the way, even one that starts from its corner" {
  camp = juns_camp().with_tent(tent(:ridge, 11, 12, turns: 3))
  expect weekend_of(camp, 0)[0].ropes == 1 and stars(camp, 0)[0] == 4
  expect holds(camp)[1] == 13 and stars(camp, 1)[0] == 5
  boarded = camp.with_piece(piece(:board, 15, 9, is_turned: true))
  expect end_of_rope(boarded, Point(150, 90)) == Point(140, 120)
  expect weekend_of(boarded, 0)[0] == Review { hold: 17, pull: 8, ropes: 0, length: 108 }
  expect holds(boarded)[1] == 13 and (stars(boarded, 0)[0], stars(boarded, 1)[0]) == (5, 5)
}

test "a board at the door leaves a rope loose, is walked over, and gives no shelter" {
  camp = juns_camp().with_piece(piece(:board, 12, 9))
  expect end_of_rope(camp, Point(150, 90)) is none
  expect weekend_of(camp, 0)
    == [8, 12, 20].map(pull => Review { hold: 12, pull, ropes: 0, length: 78 })
  expect stars(camp, 0)[0] == 3
}

test "a rope may not graze a board or a windbreak, run along one or be pegged on one" {
  // Jun's rope from (16, 7) faces east, and can reach all of these spots on an empty field.
  (column, row, is_turned, barred, free) = each(
    (16, 2, true, Point(180, 50), Point(180, 60)),
    (16, 7, false, Point(180, 70), Point(180, 60)),
    (18, 6, false, Point(180, 70), Point(170, 70)),
  )
  (open, eyelet) = (juns_camp(), juns_camp().ropes[2].eyelet)
  kind = each(Kind.board, Kind.windbreak)
  camp = open.with_piece(piece(kind, column, row, is_turned: is_turned))
  expect [barred, free].map(spot => rigging.can_reach(open.site, eyelet, spot)) == [true, true]
  expect [barred, free].map(spot => rigging.can_reach(camp.site, eyelet, spot)) == [false, true]
}

test "a rope can pass over a stake" {
  camp = juns_camp().with_piece(piece(:stake, 17, 7))
  expect rigging.can_reach(camp.site, camp.ropes[2].eyelet, Point(180, 70))
}

test "a windbreak shelters a tent, and can cost it a peg" {
  camp = juns_camp().with_piece(piece(:windbreak, 12, 11))
  expect end_of_rope(juns_camp(), Point(150, 90)) == Point(150, 120)
  expect end_of_rope(camp, Point(150, 90)) != Point(150, 120)
  expect holds(camp) == [14]
  expect weekend_of(camp, 0).map(review => Int(review.pull)) == [8, 10, 7]
  expect stars(camp, 0) == [3, 3, 5]
}

test "only a windbreak makes a walk longer, or the wind weaker" {
  // The pyramid faces the tap, which is due south, and Sunday's gale comes from there.
  open = Camp(Site { field: Festival(1).field, tents: [tent(:pyramid, 19, 2)] })
  kind = each(Kind.all)
  before = weekend_of(open, 0)[2]
  after = weekend_of(open.with_piece(piece(kind, 18, 8)), 0)[2]
  expect (after.length > before.length) == (kind == :windbreak)
  expect (after.pull < before.pull) == (kind == :windbreak)
}

test "a windbreak can't wall anyone in" {
  expect refusal(juns_camp(), piece(:windbreak, 12, 9)) == :walled_in(0)
}

test "a tent is refused if a windbreak would help it to wall anyone in" {
  // The first pyramid's door opens onto a yard in the northwest corner, whose south side is the
  // piece. The second closes the east side, or has its own door against the piece.
  (kind, ground) = (each(Kind.board, Kind.windbreak), Festival(1).field)
  (second, who) = each((tent(:pyramid, 4, 5, turns: 3), 0), (tent(:pyramid, 2, 9, turns: 2), 1))
  camp = Camp(Site { field: ground, tents: [tent(:pyramid, 1, 1)], gear: [piece(kind, 0, 6)] })
  if kind == :windbreak {
    expect camp.with_tent(second) fails Obstacle.walled_in(who)
  } else {
    expect camp.with_tent(second).site.tents.size == 2
  }
}

test "with no reach, a pointer finds a piece only by being on it" {
  (stake, board) = (piece(:stake, 9, 5), piece(:board, 12, 9))
  found = [(90, 50), (84, 56), (83, 50), (120, 90), (160, 100), (140, 89), (161, 95)].map(
    ((x, y)) => nearest_piece([stake, board], Point(x, y), 0)?.kind
  )
  expect found == [:stake, :stake, none, :board, :board, none, none]
  expect nearest_piece([], Point(90, 50), 20) is none
}

test "a finger finds a stake from 0.4 m, even between two strips, and a strip by being on it" {
  (stake, north, south) = (piece(:stake, 9, 5), piece(:board, 7, 3), piece(:windbreak, 7, 6))
  placed = each([stake, north, south], [north, south, stake])
  for x in 60..120 {
    for y in 20..80 {
      (spot, found) = (Point(x, y), nearest_piece(placed, Point(x, y), 20))
      if distance_squared(spot, Point(90, 50)) <= 8 * 8 { expect found == stake }
      for strip in [north, south].filter(it => it.outline.covers(spot)) { expect found == strip }
    }
  }
}

test "of two stakes side by side, a pointer finds the nearer" {
  stakes = [piece(:stake, 9, 5), piece(:stake, 10, 5)]
  expect [94, 96].map(x => nearest_piece(stakes, Point(x, 50), 0)) == [stakes[0], stakes[1]]
}
