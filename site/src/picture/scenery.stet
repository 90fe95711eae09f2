// The things that stand above the camp and stir in the wind: the trees and the bunting.
import vectors { vec2 }
import ./ground
import ./paint { Pen, Vector, scatter }

const flag_colors = ["#f07a5a", "#f8d56b", "#fbf3df", "#6cc5d8", "#f3a3bd"]

// The leaves are a little sheer, so that the ropes can be seen running in to the trunk.
pub fn draw_tree(pen: Pen, trunk: Vector, sway: Vector) {
  paint.disc(pen, trunk + vec2(3.0, 4.0), 14.0, "rgb(20 50 30 / 0.22)")
  for (radius, color) in [(9.0, "rgb(44 104 62 / 0.88)"), (6.0, "#3f8549"), (2.8, "#5ba055")] {
    crown = trunk + (sway * 0.16 - vec2(0.3, 0.5)) * (10.0 - radius)
    for i in 0..9 {
      size = 2.0 + radius * 0.3 + scatter(i, 9) * 1.4
      paint.disc(pen, crown + paint.toward(F64(i) * 0.7 + trunk.x + radius) * radius, size, color)
    }
  }

  for i in 0..7 {
    apple = trunk + sway * 0.6 + paint.toward(F64(i) * 2.4 + trunk.y) * (4.0 + F64(i))
    paint.disc(pen, apple, 0.85, "#e9694a")
  }
}

pub fn draw_bunting(pen: Pen, breeze: Vector, seconds: F64) {
  posts = ground.fence_posts()
  for index, post in posts {
    along = (posts[(index + 1) % posts.size] - post) / 20.0
    for flag in 0..3 {
      number = index * 3 + flag
      hem = post + along * (5.0 + F64(flag) * 5.0)
      flutter = breeze * (0.9 + 0.6 * (seconds * 6.0 + F64(number)).sin())
      tip = hem - paint.across(along) * 4.6 + flutter
      paint.polygon(
        pen,
        [hem - along * 1.8, hem + along * 1.8, tip],
        flag_colors[number % flag_colors.size],
      )
    }
  }
}
