// Ropes and their pegs.
import vectors { vec2 }
import ../rules/camp { Camp }
import ../rules/rigging { Rope }
import ./paint { Pen, Vector, at }

pub const rope_color = "#fffaea"
pub const shared_peg_color = "#ffc933"

pub fn color_at_night(tension: F64) -> Str {
  if tension > 0.75 {
    "#ff8a4d"
  } else if tension > 0.5 {
    "#f5c26b"
  } else {
    "rgb(190 205 255 / 0.3)"
  }
}

// `thrown` is how much of the way the rope has got, and `slack` is how far its middle is off line.
pub fn draw_rope(pen: Pen, rope: Rope, thrown: F64, slack: F64, color: Str) {
  corner = at(rope.eyelet.corner)
  end = rope.end else return paint.line(pen, tangle(rope, thrown), 0.45, color)
  tip = corner.mix(at(end), thrown)
  belly = paint.across(tip - corner).normalize_or_zero() * slack
  curve = [0.0, 0.25, 0.5, 0.75, 1.0].map(t => corner.mix(tip, t) + belly * 4.0 * t * (1.0 - t))
  paint.line(pen, [corner + vec2(1.2, 1.4), tip], 0.7, "rgb(20 40 20 / 0.25)")
  paint.line(pen, curve, 0.65, color)
}

// Whether the rope is loose, and would lie on a board or a windbreak if it fell outward.
pub fn is_flung_back(camp: Camp, rope: Rope) -> Bool {
  rope.end is none and camp.site.gear.any(piece => piece.outline.covers(rope.eyelet.corner))
}

// Such a rope lies on its own tent instead.
pub fn draw_flung_back(pen: Pen, rope: Rope, thrown: F64) {
  paint.line(pen, tangle(rope, -thrown), 0.65, rope_color)
}

// A rope that found no anchor lies in a squiggle by its corner.
fn tangle(rope: Rope, thrown: F64) -> List<Vector> {
  corner = at(rope.eyelet.corner)
  outward = (corner - at(rope.eyelet.center)).normalize_or_zero() * thrown
  List.filled_by(
    14,
    i => corner + outward * F64(i) * 0.4 + paint.across(outward) * F64(i).sin() * 1.3,
  )
}

// A peg that two tents share is drawn larger, and in gold.
pub fn draw_peg(pen: Pen, camp: Camp, rope: Rope) {
  end = rope.end else return
  if camp.site.field.has_tree_at(end) or camp.site.has_stake_at(end) { return }
  if rigging.is_neighbors_peg(camp.site.field, camp.ropes, rope.eyelet.tent, end) {
    paint.disc(pen, at(end), 1.8, shared_peg_color)
  } else {
    paint.disc(pen, at(end), 1.2, "#dfe5e8")
  }

  paint.stroke(pen, 0.5, "#4a3d2a")
}
