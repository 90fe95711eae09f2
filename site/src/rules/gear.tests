import ./camp { Camp, Obstacle }
import ./festival { Festival }
import ./site { Site }
import ./tents { Placement, Shape, Tent }

// Columns and rows are in half meters, so the ticket's (4.5, 2.5) is column 9 and row 5.
fn piece(kind: Kind, column: Column, row: Row, is_turned: Bool = false) -> Piece {
  Piece(Placing { kind, column, row, is_turned })
}

fn tent(shape: Shape, column: Int, row: Int, turns: tents.QuarterTurns = 0) -> Tent {
  Tent(shape, Placement.over(row * grid.columns + column, turns))
}

// Field 1, with Jun's dome from column 11 to 16 and from row 5 to 9. The paving runs from (18, 10)
// to (21, 13), and a tree from (7, 3) to (9, 5).
fn juns_camp() -> Camp {
  Camp(Site { field: Festival(1).field, tents: [tent(:dome, 13, 7)] })
}

fn refusal(camp: Camp, placed: Piece) -> Obstacle? {
  _ = camp.with_piece(placed) catch obstacle { return obstacle }
  none
}

test "a board or a windbreak is 2 m by 0.5 m, either way round" {
  (is_turned, high) = each((false, Point(160, 120)), (true, Point(130, 150)))
  outline = piece(each(Kind.board, Kind.windbreak), 12, 11, is_turned: is_turned).outline
  expect (outline.low, outline.high) == (Point(120, 110), high)
}

test "a stake may not touch the fence, a tent, the paving or a tree" {
  camp = juns_camp()
  spots = [(0, 5), (32, 5), (5, 0), (5, 22), (13, 5), (18, 10), (7, 4), (8, 4), (1, 1), (31, 21)]
  expect spots.map(((column, row)) => refusal(camp, piece(:stake, column, row)))
    == [:fence, :fence, :fence, :fence, :tent(0), :tap, :tree, :tree, none, none]
}

test "a stake's head overlaps a tent just when its point is in the tent or on its edge" {
  outline = tent(each(Shape.all), 15, 10, turns: each(0..4)).outline
  for spot in grid.points_near(outline.center(), 60) {
    head = piece(:stake, spot.x / cell_size, spot.y / cell_size).outline
    expect outline.is_clear_of(head) == not outline.covers(spot)
  }
}

test "a board or a windbreak may touch the fence, a tent, the paving or a tree, but not overlap" {
  (camp, kind) = (juns_camp(), each(Kind.board, Kind.windbreak))
  touching = [(0, 0), (28, 21), (12, 4), (14, 10), (9, 3)]
  expect touching.all(((column, row)) => refusal(camp, piece(kind, column, row)) is none)
  overlapping = [(29, 0), (0, 22), (12, 5), (15, 10), (8, 3)]
  expect overlapping.map(((column, row)) => refusal(camp, piece(kind, column, row)))
    == [:fence, :fence, :tent(0), :tap, :tree]
}

test "boards and windbreaks may touch each other, but not cross" {
  (first, second) = (each(Kind.board, Kind.windbreak), each(Kind.board, Kind.windbreak))
  camp = juns_camp().with_piece(piece(first, 24, 10))
  expect refusal(camp, piece(second, 25, 11, is_turned: true)) is none
  expect refusal(camp, piece(second, 25, 9, is_turned: true)) == :gear(first)
}

test "a stake and another piece may not touch, whichever came first" {
  (stake, other) = (piece(:stake, 9, 10), each(piece(:board, 5, 10), piece(:windbreak, 7, 9)))
  expect refusal(juns_camp().with_piece(stake), other) == :gear(:stake)
  expect refusal(juns_camp().with_piece(other), stake) == :gear(other.kind)
  expect refusal(juns_camp().with_piece(stake), stake) == :gear(:stake)
  expect refusal(juns_camp().with_piece(stake), piece(:stake, 10, 10)) is none
}

test "a later tent may touch a board or a windbreak, but not a stake" {
  // The pyramid runs from (24, 8) to (27, 11).
  (camp, pyramid, kind) = (juns_camp(), tent(:pyramid, 25, 9), each(Kind.board, Kind.windbreak))
  expect camp.with_piece(piece(kind, 27, 9)).with_tent(pyramid).site.tents.size == 2
  expect camp.with_piece(piece(kind, 26, 9)).with_tent(pyramid) fails Obstacle.gear(kind)
  expect camp.with_piece(piece(:stake, 28, 9)).with_tent(pyramid).site.tents.size == 2
  expect camp.with_piece(piece(:stake, 27, 9)).with_tent(pyramid) fails Obstacle.gear(:stake)
}
