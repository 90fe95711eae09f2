// A field with tents and gear in it. The ropes, the walks and the wind all follow from this.
import ./field { Field }
import ./gear { Piece }
import ./geometry { Outline, Point }
import ./tents { Tent }

pub data Site { field: Field, tents: List<Tent> = [], gear: List<Piece> = [] }

pub fn Site.has_stake_at(self, spot: Point) -> Bool {
  @gear.any(piece => piece.kind == :stake and piece.outline.center() == spot)
}

// The things that stop both walkers and the wind.
pub fn Site.solids(self) -> List<Outline> {
  claim @has_solids(result)

  windbreaks = @gear.filter(piece => piece.kind == :windbreak).map(piece => piece.outline)
  @tents.map(tent => tent.outline) + @field.trees.map(tree => tree.roots) + windbreaks
}

// The list has every tent, tree and windbreak, and nothing else.
pub spec fn Site.has_solids(self, solids: [Outline]) -> Bool {
  (every tent in @tents { solids.has(tent.outline) })
    and (every tree in @field.trees { solids.has(tree.roots) })
    and (every piece in @gear {
      if piece.kind == :windbreak { solids.has(piece.outline) }
    })
    and every solid in solids {
      @tents.any(tent => tent.outline == solid)
        or @field.trees.any(tree => tree.roots == solid)
        or @gear.any(piece => piece.kind == :windbreak and piece.outline == solid)
    }
}

// This is the earlier site, with just these tents and pieces added.
pub spec fn Site.adds_to(self, earlier: Site, pitched: [Tent], placed: [Piece]) -> Bool {
  @field == earlier.field and @tents == earlier.tents + pitched and @gear == earlier.gear + placed
}
