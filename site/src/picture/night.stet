// The darkness, and the lights in it.
import browser
import ./ground
import ./paint { Pen, at }
import ./scene { Scene, Timing }
import ./trails
import ./walkers { Walker }

const beam_length = 42.0

// Paints how much light falls on each spot. The daytime picture is multiplied by this.
pub fn draw_light(pen: Pen, scene: Scene, timing: Timing) {
  pen.global_composite_operation = :source_over
  paint.cover(pen, "#263286")
  pen.global_composite_operation = :lighter
  paint.glow(pen, at(scene.camp.site.field.paving.center()), 34.0, "170 200 220", 0.6)
  for post in ground.fence_posts() { paint.glow(pen, post, 13.0, "255 170 90", 0.35) }
  for index, pitch in scene.pitches {
    (center, corner) = (at(pitch.tent.outline.center()), at(pitch.tent.outline.low))
    paint.glow(
      pen,
      center,
      (corner - center).length() + 16.0,
      "255 130 40",
      0.75 * (1.0 - scene.collapse(index, timing)),
    )
    if scene.walker(index, timing) is some(walker) {
      paint.glow(pen, walker.spot, 9.0, "255 240 200", 0.4)
      draw_beam(pen, walker, 0.4)
    }
  }
}

// A few cones of different widths add up to one with soft edges.
fn draw_beam(pen: Pen, walker: Walker, brightness: F64) {
  bulb = walker.spot + walker.facing * 2.0 + paint.across(walker.facing)
  angle = walker.facing.y.atan2(walker.facing.x)
  pen.fill_style = paint.fade(pen, bulb, beam_length, "255 244 205", brightness)
  for spread in [0.42, 0.33, 0.22] {
    pen.begin_path()
    pen.move_to(bulb.x, bulb.y)
    pen.arc(bulb.x, bulb.y, beam_length, angle - spread, angle + spread)
    pen.fill()
  }
}

// Each flashlight leaves a trace of where it has been, as in a long exposure.
pub fn draw_traces(pen: Pen, scene: Scene, timing: Timing) {
  for index, pitch in scene.pitches {
    steps = scene.camp.routes[index].steps
    taken = walkers.steps_taken(steps, timing.since_setting_out(index))
    if taken == 0.0 { continue }
    finished = taken.floor().to_int_clamped(0, steps.size)
    pen.save()
    pen.set_line_dash([0.01, 3.0])
    walked = pitch.trail.points[..finished + 1] + [walkers.spot_after(steps, taken)]
    paint.line(pen, walked, 1.1, "hsl({pitch.camper.hue} 100% 80%)")
    pen.restore()
    for hazard in pitch.trail.hazards[..steps[..finished].sum(step => Int(step.ropes))] {
      trails.draw_hazard(pen, hazard, 1.4)
    }
  }
}

pub fn draw_walkers(pen: Pen, scene: Scene, timing: Timing) {
  for index, pitch in scene.pitches {
    walker = scene.walker(index, timing) else continue
    draw_beam(pen, walker, 0.17)
    walker.draw(pen, pitch.camper.hue, timing.now)
  }
}

pub fn draw_fairy_lights(pen: Pen, seconds: F64) {
  for index, post in ground.fence_posts() {
    twinkle = 0.25 * (seconds * 1.7 + F64(index) * 2.1).sin()
    paint.disc(pen, post, 2.6 + twinkle, "rgb(255 200 110 / 0.2)")
    paint.disc(pen, post, 1.0 + twinkle * 0.5, "#ffe9b0")
  }
}
