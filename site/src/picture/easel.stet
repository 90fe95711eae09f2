// Puts one frame of the picture together, from the ground up.
import browser
import vectors { vec2 }
import ../rules/camp { Camp }
import ../rules/field { Field }
import ../rules/gear { Kind, Piece }
import ../rules/trials { Attempt }
import ./badges
import ./canopy { Pose }
import ./ground
import ./night
import ./paint { Pen, Vector, at }
import ./pieces
import ./ropes
import ./scene { Pitch, Scene, Timing }
import ./scenery
import ./trails

const ghost_tint = "rgb(255 255 255 / 0.22)"
const chosen_color = "#c8271b"
const misfit_tint = "rgb(220 40 30 / 0.45)"

// The canvas and its layers. `shade` and `light` are small, and blur as they're stretched to fit.
pub type Easel { pen: Pen, backdrop: Pen, shade: Pen, light: Pen }

pub fn set_up(canvas: HTMLCanvasElement, pixels_wide: F64, field: Field) -> Easel? {
  backdrop = try paint.layer(pixels_wide)
  ground.draw(backdrop, field)
  Easel {
    pen: try paint.fit(canvas, pixels_wide),
    backdrop,
    shade: try paint.layer(paint.width / 8.0),
    light: try paint.layer(paint.width),
  }
}

pub fn Easel.draw(self, scene: Scene, timing: Timing) {
  @draw_ground(scene, timing)
  draw_ropes(@pen, scene, timing)
  draw_scenery(@pen, scene, timing)
  draw_gear(@pen, scene, :windbreak, timing)
  draw_tents(@pen, scene, timing)
  draw_gear(@pen, scene, :stake, timing)
  if timing.darkness > 0.0 { @draw_night(scene, timing) }
  scene.air.draw_streaks(@pen, timing.now, 0.7 - 0.35 * timing.darkness)
  if not scene.is_dark { draw_notes(@pen, scene, timing) }
  if scene.spotlight is some(index) { draw_spotlight(@pen, scene.pitches[index], timing.now) }
}

// Darkens the daytime picture, and adds whatever shines.
fn Easel.draw_night(self, scene: Scene, timing: Timing) {
  night.draw_light(@light, scene, timing)
  @pen.global_alpha = timing.darkness
  @pen.global_composite_operation = :multiply
  paint.overlay(@pen, @light)
  @pen.global_composite_operation = :source_over

  // Gear catches the moonlight.
  @pen.global_alpha = 0.55 * timing.darkness
  for kind in [Kind.board, Kind.windbreak] { draw_gear(@pen, scene, kind, timing) }
  @pen.global_alpha = timing.darkness
  draw_straining_ropes(@pen, scene, timing)
  draw_gear(@pen, scene, :stake, timing)
  night.draw_traces(@pen, scene, timing)
  night.draw_walkers(@pen, scene, timing)
  night.draw_fairy_lights(@pen, timing.now)
  for index, pitch in scene.pitches {
    pose = Pose { ..scene.pose(index, timing), is_lit: true }
    @pen.global_alpha = timing.darkness * (1.0 - 0.8 * pose.collapse)
    canopy.draw(@pen, pitch.tent, pose)
  }

  @pen.global_alpha = 1
}

// A rope hums, and turns from moonlit blue to hot orange, as it nears its limit.
fn draw_straining_ropes(pen: Pen, scene: Scene, timing: Timing) {
  for index, rope in scene.camp.ropes {
    if scene.collapse(rope.eyelet.tent, timing) > 0.0 { continue }
    if ropes.is_flung_back(scene.camp, rope) { continue }
    tension = scene.tension(rope)
    hum = tension * tension * 0.7 * (timing.now * 38.0 + F64(index)).sin()
    ropes.draw_rope(pen, rope, 1.0, hum, ropes.color_at_night(tension))
  }
}

fn Easel.draw_ground(self, scene: Scene, timing: Timing) {
  paint.overlay(@pen, @backdrop)
  paint.clear(@shade)
  scene.air.draw_shelter(@shade)
  paint.overlay(@pen, @shade)
  for pitch in scene.pitches { pitch.trail.draw_worn(@pen) }
  scene.air.draw_grass(@pen, timing.now)
  draw_gear(@pen, scene, :board, timing)
  ground.draw_tap(@pen, at(scene.camp.site.field.paving.center()))
  for index, pitch in scene.pitches {
    canopy.draw_footprint(@pen, pitch.tent, scene.pose(index, timing))
  }
}

fn draw_ropes(pen: Pen, scene: Scene, timing: Timing) {
  for index, rope in scene.camp.ropes {
    if ropes.is_flung_back(scene.camp, rope) { continue }
    thrown = timing.progress(rope.eyelet.tent, 0.05 * F64(index % 4))
    slack = 5.0 * (1.0 - thrown) + 2.0 * scene.collapse(rope.eyelet.tent, timing)
    ropes.draw_rope(pen, rope, thrown, slack, ropes.rope_color)
  }

  for rope in scene.camp.ropes { ropes.draw_peg(pen, scene.camp, rope) }
}

fn draw_gear(pen: Pen, scene: Scene, kind: Kind, timing: Timing) {
  for piece in scene.camp.site.gear.filter(it => it.kind == kind) {
    pieces.draw(pen, scene.camp, piece, scene.air.gust(at(piece.outline.center()), timing.now))
  }
}

fn draw_scenery(pen: Pen, scene: Scene, timing: Timing) {
  for tree in scene.camp.site.field.trees {
    scenery.draw_tree(pen, at(tree.trunk), scene.air.gust(at(tree.trunk), timing.now))
  }

  scenery.draw_bunting(pen, scene.air.gust(vec2(0.0, 0.0), timing.now), timing.now)
}

fn draw_tents(pen: Pen, scene: Scene, timing: Timing) {
  for index, pitch in scene.pitches {
    pose = scene.pose(index, timing)

    // In full darkness, a standing tent is hidden by its glowing self.
    if timing.darkness < 1.0 or pose.collapse > 0.0 { canopy.draw(pen, pitch.tent, pose) }
  }

  for rope in scene.camp.ropes.filter(it => ropes.is_flung_back(scene.camp, it)) {
    ropes.draw_flung_back(pen, rope, timing.progress(rope.eyelet.tent, 0.0))
  }
}

// Draws what helps the player to plan, over the top of the camp itself.
fn draw_notes(pen: Pen, scene: Scene, timing: Timing) {
  for pitch in scene.pitches {
    for hazard in pitch.trail.hazards { trails.draw_hazard(pen, hazard, 1.3) }
  }

  // The badges go over something that fits, and under something that doesn't.
  if scene.trial is :fits(attempt, _) { draw_ghost(pen, scene, attempt, timing.now) }
  for pitch in scene.pitches {
    badges.draw_stars(pen, at(pitch.tent.outline.center()), pitch.review.stars(), pitch.change)
  }

  if scene.trial is :refused(attempt, _) { draw_misfit(pen, scene.camp, attempt, timing.now) }
}

// Outlines a tent or a piece that fits, and marks the routes that go with it.
fn draw_ghost(pen: Pen, scene: Scene, attempt: Attempt, seconds: F64) {
  if attempt is :take_up(piece) { draw_chosen(pen, scene.camp, piece) }
  match attempt {
    :pitch(tent) => {
      draw_held(pen, tent.outline.corners.map(at), ghost_tint, seconds)
      trails.draw_marked(pen, [scene.pitches[scene.pitches.size - 1].trail], seconds)
    }
    // Placing a piece, or taking one up, can change anyone's route.
    :place(piece) | :take_up(piece) => {
      draw_held(pen, pieces.halo(pen, piece), ghost_tint, seconds)
      trails.draw_marked(pen, scene.pitches.map(pitch => pitch.trail), seconds)
    }
  }
}

// A piece that may be taken up is left out of the camp, and drawn faintly here.
fn draw_chosen(pen: Pen, camp: Camp, piece: Piece) {
  pen.global_alpha = 0.4
  pieces.draw(pen, camp, piece, vec2(0.0, 0.0))
  pen.global_alpha = 1

  // In a crowded camp, white dashes alone would be lost among the dotted routes.
  paint.trace_path(pen, pieces.halo(pen, piece))
  pen.close_path()
  paint.stroke(pen, 3.0, chosen_color)
}

fn draw_misfit(pen: Pen, camp: Camp, attempt: Attempt, seconds: F64) {
  match attempt {
    :pitch(tent) => {
      draw_held(pen, tent.outline.corners.map(at), misfit_tint, seconds)
      paint.disc(pen, at(tent.doormat), 2.0, "white")
    }
    :place(piece) | :take_up(piece) => {
      pieces.draw(pen, camp, piece, vec2(0.0, 0.0))
      draw_held(pen, pieces.halo(pen, piece), misfit_tint, seconds)
    }
  }
}

fn draw_spotlight(pen: Pen, pitch: Pitch, seconds: F64) {
  trails.draw_marked(pen, [pitch.trail], seconds)
  badges.draw(pen, at(pitch.tent.outline.center()), "{pitch.camper.name} {pitch.review.stars()}★")
}

fn draw_held(pen: Pen, corners: [Vector], tint: Str, seconds: F64) {
  paint.polygon(pen, corners, tint)
  pen.close_path()
  pen.save()
  pen.set_line_dash([2.5, 2.5])
  pen.line_dash_offset = -seconds * 5.0
  paint.stroke(pen, 1.0, "white")
  pen.restore()
}
