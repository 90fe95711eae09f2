// The labels that float over tents.
import browser
import ./paint { Pen, Vector }

const plain_color = "#2b2c3f"

// `change` is how many of the stars are owed to the tent or the piece that's being tried out.
pub fn draw_stars(pen: Pen, center: Vector, stars: Int, change: Int) {
  color = if change == 0 { plain_color } else if change > 0 { "#17803c" } else { "#c8271b" }
  draw(pen, center, stars_label(stars, change), color: color)
}

fn stars_label(stars: Int, change: Int) -> Text {
  if change == 0 { "{stars}★" } else { "{stars - change}→{stars}★" }
}

expect [0, 2, -1].map(change => stars_label(3, change)) == ["3★", "1→3★", "4→3★"]

pub fn draw(pen: Pen, center: Vector, label: Str, color: Str = plain_color) {
  // On a small screen a label takes up more of the field, so that it can still be read.
  size = max(4.8, paint.screen_pixels(pen, 9.5))
  pen.font = "bold {size}px system-ui, sans-serif"
  half = pen.measure_text(label).width / 2.0
  pen.begin_path()
  pen.move_to(center.x - half + size * 0.25, center.y)
  pen.line_to(center.x + half - size * 0.25, center.y)
  if color != plain_color { paint.stroke(pen, size * 1.75, "white") }
  paint.stroke(pen, size * 1.5, color)
  pen.text_align = :center
  pen.fill_style = "#fff6d8"
  pen.fill_text(label, center.x, center.y + size * 0.36)
}
