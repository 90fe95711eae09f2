import ./field { Patch, Tree }
import ./tents { Placement, Tent }

const far_tap = Point(305, 205)

// A pyramid at column 10 and row 10 runs from (90, 90) to (120, 120).
fn pyramid(column: tents.Column, row: tents.Row) -> Tent {
  Tent(:pyramid, Placement { column, row })
}

fn ends(site: Site) -> List<Point?> { rig(site).map(rope => rope.end) }

// For other modules' tests, which can't build a Rope.
pub fn moved(rope: Rope, move: fn(Point) -> Point) -> Rope {
  (eyelet, end) = (rope.eyelet, rope.end.map(it => move(it)))
  Rope {
    eyelet: Eyelet { ..eyelet, corner: move(eyelet.corner), center: move(eyelet.center) },
    end,
  }
}

test "on open grass, each rope goes straight out from its corner" {
  site = Site { field: Field(far_tap), tents: [pyramid(10, 10)] }
  expect ends(site) == [Point(70, 70), Point(140, 70), Point(140, 140), Point(70, 140)]
}

// Draws the grid points round an eyelet, which is the @, with an o for each that its rope can
// reach.
fn reach_map(site: Site, index: Size) -> List<Text> {
  eyelet = eyelets(site)[index]
  List.filled_by(
    9,
    row => List
      .filled_by(9, column => {
        spot = Point(eyelet.corner.x + (column - 4) * 10, eyelet.corner.y + (row - 4) * 10)
        if can_reach(site, eyelet, spot) { "o" } else if spot == eyelet.corner { "@" } else { "." }
      })
      .join(" "),
  )
}

test "a rope reaches every grid point within 2 m and 60 degrees of straight out" {
  expect reach_map(Site { field: Field(far_tap), tents: [pyramid(10, 10)] }, 1) == [
    ". . . . o . . . .",
    ". . . . o o o . .",
    ". . . . o o o o .",
    ". . . . o o o o .",
    ". . . . @ o o o o",
    ". . . . . . . . .",
    ". . . . . . . . .",
    ". . . . . . . . .",
    ". . . . . . . . .",
  ]

  // The dome's corner faces due east. Two across and three down is 56 degrees, and one and two
  // is 63.
  dome = Tent(:dome, Placement { column: 10, row: 10 })
  expect reach_map(Site { field: Field(far_tap), tents: [dome] }, 2) == [
    ". . . . . . . . .",
    ". . . . . . o . .",
    ". . . . . . o o .",
    ". . . . . o o o .",
    ". . . . @ o o o o",
    ". . . . . o o o .",
    ". . . . . . o o .",
    ". . . . . . o . .",
    ". . . . . . . . .",
  ]
}

test "a rope may graze a tent, but isn't pegged on a tent's edge or at the fence" {
  // The neighbor's nearest corner is one across and one up, and the fence is three up.
  expect reach_map(Site { field: Field(far_tap), tents: [pyramid(10, 4), pyramid(14, 3)] }, 1)[..5]
    == [
      ". . . . . . . . .",
      ". . . . . . . . .",
      ". . . . o o o . .",
      ". . . . o . . . .",
      ". . . . @ . . . .",
    ]
}

test "a rope takes a tree that's two meters away, but no further" {
  near = Site { field: Field(far_tap, trees: [Tree(Point(160, 90))]), tents: [pyramid(10, 10)] }
  far = Site { field: Field(far_tap, trees: [Tree(Point(160, 80))]), tents: [pyramid(10, 10)] }
  expect ends(near)[1] == Point(160, 90)
  expect ends(far)[1] == Point(140, 70)
}

test "a rope doesn't double back along its tent, even for a tree" {
  site = Site { field: Field(far_tap, trees: [Tree(Point(150, 100))]), tents: [pyramid(10, 10)] }
  expect ends(site)[1] == Point(140, 70)
}

test "a rope goes out of its way for clay, and to keep out of mud" {
  patches: List<Patch> = [
    Patch { center: Point(50, 90), radius: 5, soil: :clay },
    Patch { center: Point(140, 70), radius: 5, soil: :mud },
  ]

  site = Site { field: Field(far_tap, patches: patches), tents: [pyramid(10, 10)] }
  expect ends(site)[..2] == [Point(50, 90), Point(140, 60)]
}

test "a neighbor shares a peg, which then holds both tents better" {
  site = Site { field: Field(far_tap), tents: [pyramid(10, 10), pyramid(16, 10)] }
  ropes = rig(site)
  expect ropes[1].end == Point(140, 70) and ropes[4].end == Point(140, 70)
  expect strength_at(site, ropes, each(0, 1), Point(140, 70)) == 3
  expect strength_at(site, ropes, 0, Point(70, 70)) == 2
}

test "of equal anchors, a rope takes the one nearest to a meter straight out" {
  site = Site { field: Field(far_tap), tents: [Tent(:tunnel, Placement { column: 10, row: 10 })] }
  expect ends(site)[..3] == [Point(80, 50), Point(130, 50), Point(140, 100)]

  // Nearness is as the crow flies, so one cell each way beats two in a row.
  spots = [Point(140, 100), Point(140, 110), Point(150, 110), Point(160, 100)]
  expect spots.map(spot => eyelets(site)[2].untidiness(spot)) == [0, 100, 200, 400]
}

test "the tent that came first chooses the peg, and its neighbor comes to it" {
  (west, east) = (pyramid(10, 10), pyramid(18, 10))
  expect load_at(rig(Site { field: Field(far_tap), tents: [west, east] }), Point(140, 70)) == 2
  expect load_at(rig(Site { field: Field(far_tap), tents: [east, west] }), Point(150, 70)) == 2
}

test "a rope finds another anchor when a tent is pitched on its peg" {
  site = Site { field: Field(far_tap), tents: [pyramid(10, 10), pyramid(14, 7)] }
  expect ends(site)[1] == Point(120, 70)
}

test "four tents round one spot fill it only to its limit" {
  spot = Point(140, 140)
  around: List<Tent> = [pyramid(10, 10), pyramid(17, 10), pyramid(10, 17), pyramid(17, 17)]
  (soil, limit) = each((field.Soil.mud, 1), (field.Soil.grass, 2), (field.Soil.clay, 3))
  ground = Field(far_tap, patches: [Patch { center: spot, radius: 200, soil }])
  expect load_at(rig(Site { field: ground, tents: around }), spot) == limit
}

test "a rope won't go through a tent to reach a tree" {
  ground = Field(far_tap, trees: [Tree(Point(160, 90))])
  wedge = Tent(:wedge, Placement { column: 13, row: 10 })
  expect ends(Site { field: ground, tents: [pyramid(10, 10), wedge] })[1] != Point(160, 90)
}

// Whether the rope from (120, 90) gets to the only clay in the field, which is 2 m due east.
fn reaches_clay(tap: Point) -> Bool {
  clay = Patch { center: Point(160, 90), radius: 5, soil: :clay }
  ground = Field(tap, patches: [clay])
  ends(Site { field: ground, tents: [pyramid(10, 10)] })[1] == clay.center
}

test "a rope may run along the edge of the paving, but not over it" {
  expect reaches_clay(Point(145, 105))
  expect not reaches_clay(Point(145, 95))
}

test "a rope may graze a tree, but goes in among its roots only to be tied to it" {
  var trees: List<Tree> = [Tree(Point(250, 50)), Tree(Point(250, 150))]
  trees.insert(each(0..3), Tree(Point(140, 90)))
  site = Site { field: Field(far_tap, trees: trees), tents: [pyramid(10, 10)] }
  spots = [Point(130, 90), Point(140, 90), Point(150, 90), Point(160, 90), Point(140, 70)]
  expect spots.map(spot => can_reach(site, eyelets(site)[1], spot))
    == [true, true, false, false, true]
}

test "a rope with nowhere to go hangs loose" {
  site = Site { field: Field(far_tap), tents: [pyramid(1, 1)] }
  expect ends(site) == [none, none, Point(50, 50), none]
}
