// The wind stops dead behind a tent, a tree or a windbreak, and picks up again over the next ten
// cells. That's 5 m, or 7 m on a diagonal. It blows straight through the fence.
import ./geometry { Outline }
import ./grid { Cell, Heading }

// How much of the wind reaches a cell, in tenths.
pub type Exposure = Int where 0 <= it <= full_exposure
pub const full_exposure = 10

pub table Force | label: Str | pull_per_cell: u8 {
  breeze        | "Breeze"   | 2
  gusts         | "Gusts"    | 3
  gale          | "Gale"     | 4
}

pub data Wind { from: Heading, force: Force }

// Each open cell between here and the nearest solid lets another tenth through.
pub fn Wind.exposure(self, solids: [Outline], cell: Cell) -> Exposure {
  var upwind = cell
  for gap in 0..full_exposure {
    upwind = grid.neighbor(upwind, @from) else break
    if solids.any(solid => solid.covers(grid.middle(upwind))) { return gap }
  }

  full_exposure
}

// Whether this is one of the cells where the wind first meets the tent.
fn Wind.strikes(self, tent: Outline, cell: Cell) -> Bool {
  if not tent.covers(grid.middle(cell)) { return false }
  upwind = grid.neighbor(cell, @from) else return true
  not tent.covers(grid.middle(upwind))
}

// How hard the wind pulls on a tent, on the same scale as an anchor's strength.
pub fn Wind.pull(self, solids: [Outline], tent: Outline) -> Int {
  var tenths = 0
  for cell in 0..grid.cell_count {
    if @strikes(tent, cell) { tenths += @exposure(solids, cell) }
  }

  // A straight stride is ten. Diagonal rows of cells lie closer together, so each carries less
  // wind.
  tenths * @force.pull_per_cell / @from.stride
}
