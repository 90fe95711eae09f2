// The labels that float over tents.
import browser
import ./paint { Pen, Vector }

// `change` is how many stars the tent that's being tried out would add to this one's.
pub fn draw(pen: Pen, center: Vector, text: Str, change: Int) {
  // On a small screen a label takes up more of the field, so that it can still be read.
  size = max(4.8, 9.5 * paint.width / F64(max(pen.canvas.client_width, 1)))
  (label, color) = match change {
    0 => ("{text}", "#2b2c3f")
    _ if change > 0 => ("{text} +{change}", "#17803c")
    else => ("{text} −{-change}", "#c8271b")
  }

  pen.font = "bold {size}px system-ui, sans-serif"
  half = pen.measure_text(label).width / 2.0
  pen.begin_path()
  pen.move_to(center.x - half + size * 0.25, center.y)
  pen.line_to(center.x + half - size * 0.25, center.y)
  if change != 0 { paint.stroke(pen, size * 1.75, "white") }
  paint.stroke(pen, size * 1.5, color)
  pen.text_align = :center
  pen.fill_style = "#fff6d8"
  pen.fill_text(label, center.x, center.y + size * 0.36)
}
