// The parts of the picture that never move: the grass, the soil, the paving and the fence.
import browser
import math { tau }
import vectors { vec2 }
import ../rules/field { Field, Patch }
import ../rules/grid
import ./paint { Pen, Vector, at, field_height, field_width, scatter }

pub fn draw(pen: Pen, field: Field) {
  paint.cover(pen, "#5c8f4c")
  pen.save()
  paint.polygon(pen, fence_posts(), "#86b85f")
  pen.clip()
  draw_mowing(pen)
  draw_flowers(pen, field.tap)
  for patch in field.patches { draw_patch(pen, patch) }
  draw_puddles_and_cracks(pen, field)
  pen.restore()
  draw_long_grass(pen)
  draw_fence(pen)
}

fn draw_mowing(pen: Pen) {
  pen.fill_style = "rgb(255 255 200 / 0.06)"
  for x in 0..grid.width by 40 { pen.fill_rect(x, 0, 20, field_height) }
  for i in 0..2600 {
    root = paint.anywhere(i, 1)
    color = if i % 2 == 0 { "rgb(50 100 40 / 0.16)" } else { "rgb(230 250 170 / 0.2)" }
    paint.line(pen, [root, root + vec2(scatter(i, 2) - 0.5, -1.5)], 0.4, color)
  }
}

fn draw_flowers(pen: Pen, salt: Int) {
  for i in 0..90 {
    spot = paint.anywhere(i / 5, salt) + paint.toward(F64(i)) * scatter(i, 3) * 9.0
    paint.disc(pen, spot, 0.7, if i / 5 % 3 == 0 { "#f6dc62" } else { "#e9f2d8" })
    paint.disc(pen, spot, 0.28, "#e0a92e")
  }
}

// The edge wobbles by under a unit, so that a peg looks to be in the soil that it's really in.
fn blob(center: Vector, radius: F64) -> List<Vector> {
  List.filled_by(72, i => {
    angle = F64(i) / 72.0 * tau
    wobble = 0.55 * (angle * 7.0 + center.x).sin() + 0.4 * (angle * 12.0 + center.y).sin()
    center + paint.toward(angle) * (radius + wobble)
  })
}

fn draw_patch(pen: Pen, patch: Patch) {
  (center, radius) = (at(patch.center), F64(patch.radius))
  color = if patch.soil == :mud { "#84704a" } else { "#c3b070" }
  paint.polygon(pen, blob(center, radius), color)
  pen.global_alpha = 0.45
  for i in 0..260 {
    splash =
      center + paint.toward(F64(i)) * (radius - 1.0 + scatter(i, patch.center.x).powi(2) * 5.0)
    paint.disc(pen, splash, 0.3 + scatter(i, 4) * 1.2, color)
  }

  pen.global_alpha = 1
}

fn draw_puddles_and_cracks(pen: Pen, field: Field) {
  for cell in 0..grid.cell_count {
    if scatter(cell, 10) > 0.4 { continue }
    spot = at(grid.middle(cell)) + paint.toward(F64(cell)) * 2.5
    match field.soil_at(grid.middle(cell)) {
      :mud => draw_puddle(pen, spot, cell)
      :clay => draw_crack(pen, spot, cell)
      :grass => continue
    }
  }
}

fn draw_puddle(pen: Pen, spot: Vector, index: Int) {
  size = 1.2 + scatter(index, 5) * 3.0
  pen.begin_path()
  pen.ellipse(spot.x, spot.y, size, size * 0.5, 0, 0, tau)
  pen.fill_style = if size > 3.0 { "#8fa3a0" } else { "#73603e" }
  pen.fill()
  paint.stroke(pen, 0.6, "#73603e")
}

fn draw_crack(pen: Pen, spot: Vector, index: Int) {
  for arm in 0..3 {
    angle = F64(index) + F64(arm) * 2.1
    elbow = spot + paint.toward(angle) * (1.0 + 2.0 * scatter(index, arm))
    paint.line(pen, [spot, elbow, elbow + paint.toward(angle + 0.7) * 1.6], 0.3, "#ad955e")
  }
}

fn draw_long_grass(pen: Pen) {
  for i in 0..7000 {
    root = paint.anywhere(i, 6)
    if -1.0 < root.x < field_width + 1.0 and -1.0 < root.y < field_height + 3.0 { continue }
    color = if i % 2 == 0 { "#4c7f42" } else { "#6fa257" }
    paint.line(pen, [root, root + vec2(scatter(i, 7) * 2.0 - 1.0, -2.8)], 0.5, color)
  }
}

pub fn draw_tap(pen: Pen, center: Vector) {
  for i in 0..9 {
    corner = center + vec2(F64(i % 3), F64(i / 3)) * 10.0 - 14.6
    pen.begin_path()
    pen.round_rect(corner.x, corner.y, 9.2, 9.2, 1.4)
    pen.fill_style = "hsl(40 10% {66.0 + scatter(i, 8) * 10.0}%)"
    pen.fill()
  }

  paint.disc(pen, center + vec2(0.8, 1.0), 5.4, "rgb(0 0 0 / 0.2)")
  paint.disc(pen, center, 4.8, "#55b1dd")
  paint.stroke(pen, 1.1, "#eef1ee")
  paint.disc(pen, center, 2.0, "#a5dcf3")
  paint.line(pen, [center + vec2(0.0, -7.5), center + vec2(0.0, -1.5)], 2.0, "#56646c")
  paint.line(pen, [center + vec2(-2.2, -6.5), center + vec2(2.2, -6.5)], 1.4, "#d8483a")
}

// The posts, in order round the field.
pub fn fence_posts() -> List<Vector> {
  var posts = List<Vector>()
  for x in 0..grid.width by 20 { posts.push(vec2(F64(x), 0.0)) }
  for y in 0..grid.height by 20 { posts.push(vec2(field_width, F64(y))) }
  posts + posts.map(post => vec2(field_width, field_height) - post)
}

fn draw_fence(pen: Pen) {
  posts = fence_posts()
  rail = posts + [posts[0]]
  paint.line(pen, rail.map(post => post + vec2(1.0, 1.4)), 0.9, "rgb(0 0 0 / 0.15)")
  paint.line(pen, rail, 0.9, "#9a7548")
  for post in posts { paint.disc(pen, post, 1.3, "#75542f") }
}
