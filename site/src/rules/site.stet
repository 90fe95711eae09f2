// A field with tents standing in it. The ropes, the walks and the wind all follow from this.
import ./field { Field }
import ./geometry { Outline }
import ./tents { Tent }

pub data Site { field: Field, tents: List<Tent> = [] }

// The things that stop both walkers and the wind.
pub fn Site.solids(self) -> List<Outline> {
  @tents.map(tent => tent.outline) + @field.trees.map(tree => tree.roots)
}
