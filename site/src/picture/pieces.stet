// The player's gear: a slatted board, a striped windbreak, and a stake with a diamond head.
import browser
import math { tau }
import vectors { vec2 }
import ../rules/camp { Camp }
import ../rules/gear { Piece }
import ../rules/rigging
import ./paint { Pen, Vector, at }
import ./ropes

// A board's or a windbreak's own axes. `along` and `aside` are each one unit long.
data Strip { center: Vector, along: Vector, aside: Vector }

fn Strip.new(piece: Piece) -> Strip {
  size = at(piece.outline.high) - at(piece.outline.low)
  along = if size.x > size.y { vec2(1.0, 0.0) } else { vec2(0.0, 1.0) }
  Strip { center: at(piece.outline.center()), along, aside: paint.across(along) }
}

fn Strip.spot(self, along: F64, aside: F64) -> Vector { @center + @along * along + @aside * aside }

fn Strip.band(self, from: F64, to: F64, half_width: F64) -> List<Vector> {
  [@spot(from, -half_width), @spot(to, -half_width), @spot(to, half_width), @spot(from, half_width)]
}

// `gust` is the push of the wind where the piece is.
pub fn draw(pen: Pen, camp: Camp, piece: Piece, gust: Vector) {
  match piece.kind {
    :stake => draw_stake(pen, at(piece.outline.center()), is_shared(camp, piece))
    :board => draw_board(pen, Strip(piece))
    :windbreak => draw_windbreak(pen, Strip(piece), gust)
  }
}

fn is_shared(camp: Camp, stake: Piece) -> Bool {
  spot = stake.outline.center()
  first = camp.ropes.first_where(rope => rope.end == spot) else return false
  rigging.is_neighbors_peg(camp.site.field, camp.ropes, first.eyelet.tent, spot)
}

// On a small screen a stake takes up more of the field, so that it isn't taken for a peg.
fn stake_radius(pen: Pen) -> F64 { max(3.8, paint.screen_pixels(pen, 5.5)) }

fn draw_stake(pen: Pen, center: Vector, is_shared: Bool) {
  radius = stake_radius(pen)
  tips = [vec2(0.0, -1.0), vec2(1.0, 0.0), vec2(0.0, 1.0), vec2(-1.0, 0.0)]
  head = tips.map(tip => center + tip * radius)
  paint.polygon(pen, head.map(tip => tip + vec2(0.9, 1.1)), "rgb(20 40 20 / 0.3)")
  paint.polygon(pen, head, "#35d0ff")
  pen.close_path()
  paint.stroke(pen, radius * 0.22, "#14213d")
  if is_shared {
    paint.disc(pen, center, radius * 0.45, ropes.shared_peg_color)
    paint.stroke(pen, 0.4, "#14213d")
  } else {
    paint.disc(pen, center, radius * 0.25, "#14213d")
  }
}

// The line to draw round a piece that's held. A stake's is wide, so that it's easy to find.
pub fn halo(pen: Pen, piece: Piece) -> List<Vector> {
  if piece.kind != :stake { return piece.outline.corners.map(at) }
  center = at(piece.outline.center())
  List.filled_by(24, i => center + paint.toward(F64(i) / 24.0 * tau) * 2.4 * stake_radius(pen))
}

fn draw_board(pen: Pen, strip: Strip) {
  paint.polygon(pen, strip.band(-20.0, 20.0, 5.0), "#5a3a1c")
  for slat in 0..8 {
    from = -19.4 + F64(slat) * 4.95
    paint.polygon(
      pen,
      strip.band(from, from + 4.15, 4.3),
      if slat % 2 == 0 { "#e8ae6b" } else { "#d99a55" },
    )
    for aside in [-2.8, 2.8] {
      paint.disc(pen, strip.spot(from + 2.1, aside), 0.35, "#5a3a1c")
    }
  }
}

// The cloth bellies out between three poles.
fn draw_windbreak(pen: Pen, strip: Strip, gust: Vector) {
  shadow = strip.band(-19.5, 19.5, 4.0).map(corner => corner + vec2(2.2, 2.0))
  paint.polygon(pen, shadow, "rgb(20 45 35 / 0.3)")
  push = gust.dot(strip.aside).clamp(-1.4, 1.4)
  seams = List.filled_by(9, seam => {
    belly = push * [0.0, 0.75, 1.0, 0.75][seam % 4]
    [-3.6, 3.6].map(aside => strip.spot(-19.0 + F64(seam) * 4.75, aside + belly))
  })

  for stripe in 0..8 {
    (near, far) = (seams[stripe], seams[stripe + 1])
    paint.polygon(
      pen,
      [near[0], far[0], far[1], near[1]],
      if stripe % 2 == 0 { "#1f4fc4" } else { "#fdfbf2" },
    )
  }

  paint.trace_path(pen, seams.map(seam => seam[0]) + seams.reversed().map(seam => seam[1]))
  pen.close_path()
  paint.stroke(pen, 0.6, "#14213d")
  for along in [-18.0, 0.0, 18.0] {
    paint.disc(pen, strip.spot(along, 0.0), 1.6, "#75542f")
    paint.stroke(pen, 0.5, "#14213d")
  }
}
