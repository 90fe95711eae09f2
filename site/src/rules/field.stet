// The empty field: its soil, its trees and its tap.
import random { Rng }
import ./geometry { Outline, Point, distance_squared }
import ./grid { Cell, cell_size }

pub type Soil = mud | grass | clay

// A round patch of something other than grass.
pub data Patch { center: Point, radius: u8, soil: Soil }

spec fn Patch.holds(self, point: Point) -> Bool {
  (across, down) = (point.x - @center.x, point.y - @center.y)
  across * across + down * down < @radius * @radius
}

pub data Tree { trunk: Point, roots: Outline }

pub fn Tree.new(trunk: Point) -> Tree { Tree { trunk, roots: geometry.square(trunk, cell_size) } }

// The tap stands in the middle of some `paving`, which is kept clear of tents and ropes.
pub data Field { tap: Cell, paving: Outline, trees: List<Tree>, patches: List<Patch> }

pub fn Field.new(tap: Point, trees: List<Tree> = [], patches: List<Patch> = []) -> Field {
  cell = grid.cell_under(tap) else panic("the tap has to be in the field")
  Field { tap: cell, paving: geometry.square(tap, 15), trees, patches }
}

// Where patches overlap, the later one lies on top.
pub fn Field.soil_at(self, point: Point) -> Soil {
  claim result == :grass or any patch in @patches { patch.holds(point) }
  claim every index, patch in @patches {
    is_buried = any later in index + 1..@patches.size { @patches[later].holds(point) }
    if patch.holds(point) and not is_buried { result == patch.soil }
  }

  patch = @patches.last_where(it => distance_squared(it.center, point) < Int(it.radius) * it.radius)
  patch?.soil else :grass
}

pub fn Field.has_tree_at(self, point: Point) -> Bool { @trees.any(tree => tree.trunk == point) }

// Lays out a field. The ground round the tap is always muddy.
pub fn generate(edit rng: Rng) -> Field {
  tap = Point(rng.between(8, 23) * cell_size + 5, rng.between(5, 16) * cell_size + 5)
  spots = spread_out(edit rng, tap, 6)
  var patches = List<Patch>()
  for center in [spots[3], spots[4]] { patches += sprawl(edit rng, center, :clay) }
  for center in [spots[5], tap] { patches += sprawl(edit rng, center, :mud) }
  Field(tap, trees: spots[..3].map(spot => Tree(spot)), patches: patches)
}

// A few round patches that overlap, to make one uneven one.
fn sprawl(edit rng: Rng, center: Point, soil: Soil) -> List<Patch> {
  var patches: List<Patch> = [Patch { center, radius: 26, soil }]
  for _ in 0..3 {
    nearby = Point(center.x + rng.between(-24, 24), center.y + rng.between(-20, 20))
    patches.push(Patch { center: nearby, radius: u8(rng.between(15, 23)), soil })
  }

  patches
}

// Picks grid points that keep away from the tap and each other, by taking the roomiest of a few
// tries for each.
fn spread_out(edit rng: Rng, tap: Point, count: Size) -> List<Point> {
  var taken: List<Point> = [tap]
  for _ in 0..count {
    tries = List.filled_by(24, _ => inland_point(edit rng))
    roomiest =
      tries.max_by(point => taken.map(other => distance_squared(point, other)).min() else 0)
    taken.push(roomiest else panic("there are always some tries"))
  }

  taken[1..]
}

fn inland_point(edit rng: Rng) -> Point {
  Point(rng.between(4, grid.columns - 4) * cell_size, rng.between(4, grid.rows - 4) * cell_size)
}
