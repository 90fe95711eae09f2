// Makes the wind visible. Grass bends and streaks fly where it blows, and the ground is shaded
// where there's shelter.
import browser
import vectors { vec2 }
import ../rules/grid
import ../rules/site { Site }
import ../rules/wind { Wind, full_exposure }
import ./paint { Pen, Vector, at, scatter }

// `speeds` has the share of the wind that reaches each cell, from 0 to 1.
pub data Air { downwind: Vector, force: F64, speeds: List<F64> }

pub fn Air.new(blowing: Wind, ground: Site) -> Air {
  solids = ground.solids()
  Air {
    downwind: -vec2(F64(blowing.from.dx), F64(blowing.from.dy)).normalize_or_zero(),
    force: F64(blowing.force.pull_per_cell) / 3.0,
    speeds: List.filled_by(
      grid.cell_count,
      cell => F64(blowing.exposure(solids, cell)) / F64(full_exposure),
    ),
  }
}

// The push of the open wind on a spot. Gusts roll across the field in waves.
pub fn Air.gust(self, spot: Vector, seconds: F64) -> Vector {
  wave = (seconds * 2.2 - spot.dot(@downwind) * 0.035).sin()
  @downwind * @force * (0.8 + 0.35 * wave + 0.12 * (seconds * 5.3 + spot.x + spot.y).sin())
}

fn Air.speed_at(self, spot: Vector) -> F64 { @speeds[grid.nearest_cell(paint.nearest_point(spot))] }

pub fn Air.draw_shelter(self, pen: Pen) {
  for cell, speed in @speeds {
    if speed == 1.0 { continue }
    pen.global_alpha = 0.27 * (1.0 - speed)
    corner = at(grid.middle(cell)) - 5.0
    pen.fill_style = "#0e2c48"
    pen.fill_rect(corner.x, corner.y, grid.cell_size, grid.cell_size)
  }

  pen.global_alpha = 1
}

pub fn Air.draw_grass(self, pen: Pen, seconds: F64) {
  pen.begin_path()
  for cell, speed in @speeds {
    if scatter(cell, 11) > 0.2 { continue }
    root = at(grid.middle(cell)) + paint.toward(F64(cell)) * 3.0
    for blade in [vec2(-1.1, -1.8), vec2(0.0, -2.6), vec2(1.1, -1.9)] {
      tip = root + blade + @gust(root, seconds) * speed * 1.2
      pen.move_to(root.x + blade.x * 0.4, root.y)
      pen.line_to(tip.x, tip.y)
    }
  }

  paint.stroke(pen, 0.4, "rgb(70 125 55 / 0.7)")
}

pub fn Air.draw_streaks(self, pen: Pen, seconds: F64, opacity: F64) {
  for streak in 0..44 {
    // Each streak lasts two seconds, and then starts again somewhere else.
    age = seconds / 2.0 + scatter(streak, 12)
    life = age.floor_mod(1.0)
    start = paint.anywhere(streak, age.floor().to_int_clamped() % 1000)
    points = List.filled_by(7, i => {
      along = (life - 0.5) * 130.0 * @force + F64(i) * 3.5 * @force
      start + @downwind * along + paint.across(@downwind) * (along * 0.09).sin() * 1.6
    })

    strength = opacity * 4.0 * life * (1.0 - life) * @speed_at(points[3]).powi(2)
    paint.line(pen, points, 0.4, "rgb(255 255 255 / {strength.to_fixed(2)})")
  }
}
