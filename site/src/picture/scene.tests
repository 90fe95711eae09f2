import ../rules/field { Field }
import ../rules/geometry { Point }
import ../rules/site { Site }
import ../rules/tents { Placement }
import ../rules/wind { Wind }

// The first pyramid has a clear walk. The other two face each other across a roped-in yard.
fn three_pyramids() -> Camp {
  placements = [
    Placement { column: 25, row: 10 },
    Placement { column: 10, row: 5 },
    Placement { column: 11, row: 13, turns: 2 },
  ]

  Camp(Site { field: Field(Point(105, 195)), tents: placements.map(it => Tent(:pyramid, it)) })
}

const entrances = [Point(255, 114), Point(105, 66), Point(105, 114)]
const finishes = [Point(105, 194), Point(105, 196), Point(105, 196)]

test "each camper sets out from their own door" {
  camp = three_pyramids()
  air = Air(Wind { from: :west, force: :breeze }, camp.site)
  scene = Scene { camp, air, pitches: [], trial: :idle, spotlight: none, is_dark: true }

  tent = each(0..3)
  walker = scene.walker(tent, Timing { night: 2.01 + 0.55 * F64(tent) })
  expect walker is some(it) and (it.spot - at(entrances[tent])).length() < 1.0
}

test "each trail runs from its own door to the tap, and marks each rope on the way" {
  (tent, ropes) = each((0, 0), (1, 1), (2, 1))
  trail = Trail(three_pyramids(), tent)
  expect trail.points.first() == at(entrances[tent]) and trail.points.last() == at(finishes[tent])
  expect trail.hazards.size == ropes
}
