// Each camper's route to the tap, as a line on the ground.
import browser
import ../rules/camp { Camp }
import ../rules/footpaths
import ../rules/geometry { Line, Point }
import ../rules/grid
import ./paint { Pen, Vector, at }

pub const hazard_color = "#ff4a3d"

// `hazards` are the places where it goes over a rope.
pub data Trail { points: List<Vector>, hazards: List<Vector> }

pub fn Trail.new(camp: Camp, tent: Size) -> Trail {
  steps = camp.routes[tent].steps
  var hazards = List<Vector>()
  for step in steps {
    path = footpaths.stride(step.from, step.to)
    for rope in camp.ropes {
      if rope.line() is some(line) and path.crosses(line) { hazards.push(meeting(path, line)) }
    }
  }

  stances = [steps[0].from] + steps.map(step => step.to)
  Trail { points: stances.map(stance => at(grid.footing(stance))), hazards }
}

fn meeting(path: Line, rope: Line) -> Vector {
  (before, after) = (F64(rope.side(path.from)), F64(rope.side(path.to)))
  at(path.from).mix(at(path.to), before / (before - after))
}

// Where many people go the same way, the grass wears into a footpath.
pub fn Trail.draw_worn(self, pen: Pen) { paint.line(pen, @points, 4.5, "rgb(238 222 165 / 0.17)") }

// Where trails run together, the stretch that they share is dotted only once.
pub fn draw_marked(pen: Pen, trails: [Trail], seconds: F64) {
  var traced = Set<(Point, Point)>()
  pen.begin_path()
  for trail in trails {
    var is_pen_down = false
    for index in 1..trail.points.size {
      (from, to) = (trail.points[index - 1], trail.points[index])
      is_new = traced.add((paint.nearest_point(from), paint.nearest_point(to)))
      if is_new and not is_pen_down { pen.move_to(from.x, from.y) }
      if is_new { pen.line_to(to.x, to.y) }
      is_pen_down = is_new
    }
  }

  pen.save()
  pen.set_line_dash([0.01, 3.2])
  pen.line_dash_offset = -seconds * 6.0
  paint.stroke(pen, 2.2, "rgb(30 40 60 / 0.6)")
  paint.stroke(pen, 1.4, "white")
  pen.restore()
  for hazard in trails.flat_map(trail => trail.hazards) { draw_hazard(pen, hazard, 2.0) }
}

pub fn draw_hazard(pen: Pen, spot: Vector, radius: F64) {
  paint.disc(pen, spot, radius, hazard_color)
  paint.stroke(pen, radius * 0.3, "white")
}
