// Puts one frame of the picture together.
import browser
import vectors { vec2 }
import ../rules/camp { Camp }
import ../rules/festival { Camper }
import ../rules/field { Field }
import ../rules/tents { Tent }
import ./canopy { Pose }
import ./ground
import ./paint { Pen, at }
import ./ropes
import ./scenery

// What there is to draw. `ghost` is the number of a tent that's only being tried out, and `misfit`
// is a tent that's being held where it can't stand.
pub data Scene { camp: Camp, guests: List<Camper>, ghost: Size?, misfit: Tent? }

// In seconds. `ages` has how long each tent has stood.
pub data Timing { now: F64, ages: List<F64> }

// The canvas, and the layer that's kept from frame to frame.
pub type Easel { pen: Pen, backdrop: Pen }

pub fn set_up(canvas: HTMLCanvasElement, pixels_wide: F64, field: Field) -> Easel? {
  backdrop = try paint.layer(pixels_wide)
  ground.draw(backdrop, field)
  Easel { pen: try paint.fit(canvas, pixels_wide), backdrop }
}

pub fn Easel.draw(self, scene: Scene, timing: Timing) {
  paint.overlay(@pen, @backdrop)
  for index, tent in scene.camp.site.tents {
    canopy.draw_footprint(@pen, tent, scene.pose(index, timing))
  }

  scene.draw_ropes(@pen, timing)
  for tree in scene.camp.site.field.trees {
    scenery.draw_tree(@pen, at(tree.trunk), vec2(timing.now.sin(), 0.0))
  }

  scenery.draw_bunting(@pen, vec2(1.0, 0.0), timing.now)
  scene.draw_tents(@pen, timing)
  if scene.misfit is some(tent) { draw_misfit(@pen, tent) }
}

// How far a tent has got, from 0 to 1, through a part of its pitching that starts after `delay`.
fn Timing.progress(self, tent: Size, delay: F64) -> F64 {
  age = @ages.get(tent) else return 1.0
  ((age - delay) / 0.3).clamp(0.0, 1.0)
}

fn Scene.pose(self, tent: Size, timing: Timing) -> Pose {
  raised = timing.progress(tent, 0.0)
  Pose { hue: @guests[tent].hue, rise: raised + 6.0 * raised * (1.0 - raised) }
}

fn Scene.draw_ropes(self, pen: Pen, timing: Timing) {
  for index, rope in @camp.ropes {
    thrown = timing.progress(rope.eyelet.tent, 0.05 * F64(index % 4))
    ropes.draw_rope(pen, rope, thrown, 5.0 * (1.0 - thrown), ropes.rope_color)
  }

  for rope in @camp.ropes { ropes.draw_peg(pen, @camp, rope) }
}

fn Scene.draw_tents(self, pen: Pen, timing: Timing) {
  for index, tent in @camp.site.tents {
    pen.global_alpha = if @ghost == index { 0.72 } else { 1.0 }
    canopy.draw(pen, tent, @pose(index, timing))
  }

  pen.global_alpha = 1
}

fn draw_misfit(pen: Pen, tent: Tent) {
  paint.polygon(pen, tent.outline.corners.map(at), "rgb(220 40 30 / 0.4)")
  pen.close_path()
  paint.stroke(pen, 0.9, "#fff0ea")
  paint.disc(pen, at(tent.doormat), 2.0, "#fff0ea")
}
