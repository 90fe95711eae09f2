// Puts one frame of the picture together, from the ground up.
import browser
import vectors { vec2 }
import ../rules/field { Field }
import ../rules/tents { Tent }
import ./badges
import ./canopy
import ./ground
import ./paint { Pen, at }
import ./ropes
import ./scene { Scene, Timing }
import ./scenery
import ./trails

// The canvas and its layers. `shade` is tiny, so that it blurs as it's stretched to fit.
pub type Easel { pen: Pen, backdrop: Pen, shade: Pen }

pub fn set_up(canvas: HTMLCanvasElement, pixels_wide: F64, field: Field) -> Easel? {
  backdrop = try paint.layer(pixels_wide)
  ground.draw(backdrop, field)
  Easel {
    pen: try paint.fit(canvas, pixels_wide),
    backdrop,
    shade: try paint.layer(paint.width / 2.0),
  }
}

pub fn Easel.draw(self, scene: Scene, timing: Timing) {
  @draw_ground(scene, timing)
  draw_ropes(@pen, scene, timing)
  draw_scenery(@pen, scene, timing)
  draw_tents(@pen, scene, timing)
  scene.air.draw_streaks(@pen, timing.now, 0.7)
  draw_notes(@pen, scene, timing)
}

fn Easel.draw_ground(self, scene: Scene, timing: Timing) {
  paint.overlay(@pen, @backdrop)
  paint.clear(@shade)
  scene.air.draw_shelter(@shade)
  paint.overlay(@pen, @shade)
  for pitch in scene.pitches { pitch.trail.draw_worn(@pen) }
  scene.air.draw_grass(@pen, timing.now)
  for index, pitch in scene.pitches {
    canopy.draw_footprint(@pen, pitch.tent, scene.pose(index, timing))
  }
}

fn draw_ropes(pen: Pen, scene: Scene, timing: Timing) {
  for index, rope in scene.camp.ropes {
    thrown = timing.progress(rope.eyelet.tent, 0.05 * F64(index % 4))
    ropes.draw_rope(pen, rope, thrown, 5.0 * (1.0 - thrown), ropes.rope_color)
  }

  for rope in scene.camp.ropes { ropes.draw_peg(pen, scene.camp, rope) }
}

fn draw_scenery(pen: Pen, scene: Scene, timing: Timing) {
  for tree in scene.camp.site.field.trees {
    scenery.draw_tree(pen, at(tree.trunk), scene.air.gust(at(tree.trunk), timing.now))
  }

  scenery.draw_bunting(pen, scene.air.gust(vec2(0.0, 0.0), timing.now), timing.now)
}

fn draw_tents(pen: Pen, scene: Scene, timing: Timing) {
  for index, pitch in scene.pitches { canopy.draw(pen, pitch.tent, scene.pose(index, timing)) }
}

// Draws what helps the player to plan, over the top of the camp itself.
fn draw_notes(pen: Pen, scene: Scene, timing: Timing) {
  for pitch in scene.pitches {
    for hazard in pitch.trail.hazards { trails.draw_hazard(pen, hazard, 1.3) }
  }

  if scene.ghost is some(index) {
    draw_held(pen, scene.pitches[index].tent, "rgb(255 255 255 / 0.22)", timing.now)
    scene.pitches[index].trail.draw_marked(pen, timing.now)
  }

  for pitch in scene.pitches {
    badges.draw(pen, at(pitch.tent.outline.center()), "{pitch.review.stars()}★", pitch.change)
  }

  if scene.misfit is some(tent) {
    draw_held(pen, tent, "rgb(220 40 30 / 0.45)", timing.now)
    paint.disc(pen, at(tent.doormat), 2.0, "white")
  }
}

fn draw_held(pen: Pen, tent: Tent, tint: Str, seconds: F64) {
  paint.polygon(pen, tent.outline.corners.map(at), tint)
  pen.close_path()
  pen.save()
  pen.set_line_dash([2.5, 2.5])
  pen.line_dash_offset = -seconds * 5.0
  paint.stroke(pen, 1.0, "white")
  pen.restore()
}
