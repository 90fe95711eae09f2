// Campers walking to the tap and back by flashlight.
import math { pi }
import vectors { vec2 }
import ../rules/grid
import ../rules/routes { Step }
import ./paint { Pen, Vector, at }

const units_per_second = 24.0
const seconds_per_rope = 0.9
const seconds_at_tap = 1.2
const seconds_in_bed = 6.0

// `hop` is how high they are over a rope, from 0 to 1.
pub data Walker { spot: Vector, facing: Vector, hop: F64 }

fn seconds_for(step: Step) -> F64 {
  F64(step.length) / units_per_second + F64(step.ropes) * seconds_per_rope
}

// How many steps have been taken in this time, with a fraction for the one under way.
pub fn steps_taken(steps: [Step], seconds: F64) -> F64 {
  var left = max(seconds, 0.0)
  for index, step in steps {
    if left < seconds_for(step) { return F64(index) + left / seconds_for(step) }
    left -= seconds_for(step)
  }

  F64(steps.size)
}

// The step that's under way, and how much of it is done.
fn step_at(steps: [Step], taken: F64) -> (Step, F64) {
  index = taken.floor().to_int_clamped(0, steps.size - 1)
  (steps[index], (taken - F64(index)).clamp(0.0, 1.0))
}

pub fn spot_after(steps: [Step], taken: F64) -> Vector {
  (step, done) = step_at(steps, taken)
  at(grid.footing(step.from)).mix(at(grid.footing(step.to)), done)
}

// Where someone is, this long after they first set out. It's none while they're in their tent.
pub fn walker_at(steps: [Step], seconds: F64) -> Walker? {
  if seconds < 0.0 or steps.is_empty() { return none }
  one_way = math.sum_of(steps, seconds_for)
  round_trip = 2.0 * one_way + seconds_at_tap
  gone = seconds.floor_mod(round_trip + seconds_in_bed)
  if gone > round_trip { return none }

  taken = steps_taken(steps, min(gone, round_trip - gone))
  (step, done) = step_at(steps, taken)
  ahead = (spot_after(steps, taken + 0.9) - spot_after(steps, taken - 0.5)).normalize_or_zero()
  about_turn = pi * ((gone - one_way) / seconds_at_tap).clamp(0.0, 1.0)
  Walker {
    spot: spot_after(steps, taken),
    facing: ahead.rotate(paint.toward(about_turn + 0.14 * (seconds * 4.0).sin())),
    hop: (done * pi * F64(step.ropes)).sin().abs(),
  }
}

pub fn Walker.draw(self, pen: Pen, hue: Int, seconds: F64) {
  (body, side) = (@spot - vec2(0.0, 2.0) * @hop, paint.across(@facing))
  swing = @facing * (seconds * 11.0).sin() * 1.8
  for foot in [side + swing, -side - swing] { paint.disc(pen, body + foot, 0.9, "#20222e") }
  paint.line(pen, [body - side * 1.6, body + side * 1.6], 3.0 + @hop, "hsl({hue} 70% 62%)")
  paint.disc(pen, body + @facing * 3.0 + side, 0.8, "#fffbe6")
  paint.disc(pen, body - vec2(0.0, 0.6), 1.5 + 0.4 * @hop, "hsl(28 45% {35 + hue % 7 * 7}%)")
  paint.stroke(pen, 0.35, "#2a2030")
}
