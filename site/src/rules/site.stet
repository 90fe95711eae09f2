// A field with tents standing in it. The ropes, the walks and the wind all follow from this.
import ./field { Field }
import ./geometry { Outline }
import ./tents { Tent }

pub data Site { field: Field, tents: List<Tent> = [] }

// The things that stop both walkers and the wind.
pub fn Site.solids(self) -> List<Outline> {
  claim every tent in @tents { result.has(tent.outline) }
  claim every tree in @field.trees { result.has(tree.roots) }
  claim every solid in result {
    @tents.any(tent => tent.outline == solid) or @field.trees.any(tree => tree.roots == solid)
  }

  @tents.map(tent => tent.outline) + @field.trees.map(tree => tree.roots)
}
