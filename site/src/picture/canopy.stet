// A tent's canvas. It's a little 3D model of flat panels, seen from almost straight above.
import browser
import vectors { vec2 }
import ../rules/tents { Shape, Tent }
import ./paint { Pen, Vector, at }

// A level line round the tent, `inward` of the way from its walls to its ridge. `is_pale` gives the
// band of canvas below it a second color.
data Seam { inward: F64, height: F64, is_pale: Bool = false }

fn seam(inward: F64, height: F64, is_pale: Bool = false) -> Seam {
  Seam { inward, height, is_pale }
}

fn seams(shape: Shape) -> List<Seam> {
  match shape {
    :wedge => [seam(0.2, 3.0, is_pale: true), seam(1.0, 12.0)]
    :pyramid => [
      seam(0.3, 6.0),
      seam(0.45, 9.0, is_pale: true),
      seam(0.75, 15.0),
      seam(1.0, 20.0, is_pale: true),
    ]
    :ridge => [seam(0.86, 13.0), seam(1.0, 15.0, is_pale: true)]
    :dome => [seam(0.14, 7.0), seam(0.4, 13.0), seam(0.7, 16.0), seam(1.0, 17.0, is_pale: true)]
    :tunnel => [seam(0.18, 7.0), seam(0.5, 12.0), seam(0.75, 14.0), seam(1.0, 14.5, is_pale: true)]
    :bell => [seam(0.14, 5.0), seam(0.72, 15.0, is_pale: true), seam(1.0, 25.0)]
  }
}

// How far the ridge runs behind and in front of the tent's middle.
table ridge(shape: Shape) -> (F64, F64) {
  :wedge                     => (-13.0, 8.0)
  :ridge                     => (-13.0, 12.0)
  :tunnel                    => (-18.0, 18.0)
  :pyramid or :dome or :bell => (0.0, 0.0)
}

// `rise` runs from 0 on the ground to 1 at full height, and `lean` is how far the top is pushed.
// `collapse` runs from 0 for a tent that's standing to 1 for a heap.
pub data Pose { hue: Int, rise: F64, lean: Vector, collapse: F64, is_lit: Bool = false }

data Model { tent: Tent, pose: Pose, center: Vector, forward: Vector }

// Where the canvas above a point of the wall meets the given seam.
fn Model.lift(self, foot: Vector, level: Seam) -> Vector {
  (back, front) = ridge(@tent.shape)
  top = @center + @forward * (foot - @center).dot(@forward).clamp(back, front)
  taut = foot.mix(top, level.inward)
  crumple = paint.toward(taut.x * 1.7 + taut.y * 2.3) * 4.0 + (@center - taut) * 0.18
  taut
    + crumple * @pose.collapse
    + (@pose.lean / 15.0 - vec2(0.0, 0.16) * @pose.rise) * level.height
}

pub fn draw(pen: Pen, tent: Tent, pose: Pose) {
  center = at(tent.outline.center())
  model = Model { tent, pose, center, forward: (at(tent.doormat) - center).normalize_or_zero() }
  corners = tent.outline.corners.map(at)
  var lower = seam(0.0, 0.0)
  for upper in seams(tent.shape) {
    for index, corner in corners {
      model.draw_panel(pen, corner, corners[(index + 1) % corners.size], lower, upper)
    }

    lower = upper
  }

  for corner in corners {
    pole = ([seam(0.0, 0.0)] + seams(tent.shape)).map(level => model.lift(corner, level))
    paint.line(pen, pole, 0.45, "hsl({pose.hue} 50% 20% / 0.4)")
  }

  if pose.collapse > 0.0 { return }
  if pose.is_lit { model.draw_lantern(pen) }
  model.draw_door(pen)
}

fn Model.draw_panel(self, pen: Pen, left: Vector, right: Vector, lower: Seam, upper: Seam) {
  // The sun is in the northwest, and makes most difference to the steep panels near the ground.
  outward = paint.across(left - right).normalize_or_zero()
  sun = outward.dot(vec2(-0.8, -0.6)) * (1.0 - 0.6 * lower.inward)
  color = fabric(@pose, sun, upper.is_pale)
  paint.polygon(
    pen,
    [@lift(left, lower), @lift(right, lower), @lift(right, upper), @lift(left, upper)],
    color,
  )

  // This closes the hairline that would otherwise show between two panels.
  pen.close_path()
  paint.stroke(pen, 0.3, color)
}

fn fabric(pose: Pose, sun: F64, is_pale: Bool) -> Text {
  if pose.is_lit {
    return if is_pale {
      "hsl(32 90% {60.0 + 4.0 * sun}%)"
    } else {
      "hsl({pose.hue} 78% {40.0 + 6.0 * sun}%)"
    }
  }

  if is_pale {
    "hsl(42 55% {85.0 + 9.0 * sun}%)"
  } else {
    "hsl({pose.hue} 68% {56.0 + 13.0 * sun}%)"
  }
}

// The lantern hangs from the ridge, so its light swings as the tent leans.
fn Model.draw_lantern(self, pen: Pen) {
  radius = (at(@tent.outline.corners[0]) - @center).length()
  paint.trace_path(pen, @tent.outline.corners.map(at))
  pen.fill_style = paint.fade(pen, @center + @pose.lean * 1.5, radius, "255 225 140", 1.0)
  pen.global_composite_operation = :screen
  pen.fill()
  pen.global_composite_operation = :source_over
}

fn Model.draw_door(self, pen: Pen) {
  sill = at(@tent.doormat) - @forward * 5.0
  side = paint.across(@forward)
  peak = sill - @forward * 6.0 + @pose.lean * 0.4 - vec2(0.0, 1.2) * @pose.rise
  paint.polygon(pen, [sill - side * 7.5, peak, sill + side * 7.5], fabric(@pose, 0.6, true))
  inside = if @pose.is_lit { "#fff3c4" } else { "#2c2230" }
  paint.polygon(pen, [sill - side * 4.5, peak, sill + side * 4.5], inside)
}

// Draws what lies on the ground: the tent's shadow and its doormat.
pub fn draw_footprint(pen: Pen, tent: Tent, pose: Pose) {
  mat = at(tent.doormat)
  forward = (mat - at(tent.outline.center())).normalize_or_zero()
  (sill, side) = (mat - forward * 5.0, paint.across(forward) * 4.0)
  paint.polygon(pen, [sill - side, mat - side, mat + side, sill + side], "hsl({pose.hue} 45% 78%)")
  for length in [1.5, 3.2] {
    shadow = tent.outline.corners.map(corner => at(corner) + vec2(0.9, 0.8) * length * pose.rise)
    paint.polygon(pen, shadow, "rgb(20 45 35 / 0.16)")
  }
}
