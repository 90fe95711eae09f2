import test_tabs { css }
import ./helpers { aim_at, click_at, color_at, open_game, pitch_at, placed }

with test_tabs

test "the tap is drawn where the field has it" {
  set_time_limit(2m)
  expect color_at(open_game(), 195, 118) == (0x55, 0xb1, 0xdd)
}

test "a peg turns gold once a neighbor shares it" {
  set_time_limit(2m)
  tab = open_game()
  pitch_at(tab, 4, 11)
  expect color_at(tab, 90, 140) == (0xdf, 0xe5, 0xe8)
  pitch_at(tab, 12, 12)
  expect color_at(tab, 90, 140) == (0xff, 0xc9, 0x33)
}

test "a red mark shows where a camper steps over a rope" {
  set_time_limit(2m)

  // The ropes on both sides of Priya's door run to the tree at (260, 180).
  tab = open_game()
  helpers.send_away(tab, 3)
  aim_at(tab, 26, 11)
  expect color_at(tab, 252, 156) == (0xff, 0x4a, 0x3d)
}

test "shelter is shaded on the side away from the wind" {
  set_time_limit(2m)
  tab = open_game()
  aim_at(tab, 8, 15)
  (west, east) = (color_at(tab, 235, 115).1, color_at(tab, 295, 115).1)
  aim_at(tab, 26, 11)
  expect color_at(tab, 235, 115).1 < west - 15
  expect color_at(tab, 295, 115).1 == east
}

test "a rope is drawn from its corner to its peg" {
  set_time_limit(2m)

  // The dome's west corner is at (20, 110), and its east rope runs from (70, 110) into the clay.
  tab = open_game()
  pitch_at(tab, 4, 11)

  // Only on a dense screen is a rope wide enough to fill a whole pixel.
  tab.resize(1280, 800, pixel_ratio: 2.0)
  is_white = [15, 75, 85, 115].map(x => color_at(tab, x, 110) == (0xff, 0xfa, 0xea))
  expect is_white == [true, true, true, false]
}

test "the wind is still only for someone who has asked for less motion" {
  set_time_limit(2m)
  is_reduced = each(false, true)
  tab = open_game()
  tab.set_reduced_motion(is_reduced)
  aim_at(tab, 19, 4)

  // These are on the dashes that march round the held tent, which repeat every second.
  before = [185, 196, 207].map(x => color_at(tab, x, 20))
  test_tabs.wait(500ms)
  after = [185, 196, 207].map(x => color_at(tab, x, 20))
  expect (after == before) == is_reduced
}

// Jun's dome, with a stake by the tree, a board at its door and a windbreak off to the east.
fn camp_with_gear() -> test_tabs.BrowserTab {
  helpers.open_saved([
    helpers.juns_pitch,
    placed("stake", 9, 5),
    placed("board", 12, 9),
    placed("windbreak", 24, 12),
  ])
}

test "each piece is drawn where it is, and stands out at night and on a phone" {
  set_time_limit(2m)
  tab = camp_with_gear()
  if each(false, true) { tab.resize(390, 800, pixel_ratio: 2.0) }
  stake_color = (0x35, 0xd0, 0xff)
  expect color_at(tab, 88, 50) == stake_color
  expect color_at(tab, 152, 95) == (0xe8, 0xae, 0x6b)
  expect [253, 257].map(x => color_at(tab, x, 125)) == [(0x1f, 0x4f, 0xc4), (0xfd, 0xfb, 0xf2)]

  helpers.send_away(tab, 5)
  tab.click("Let night fall")
  test_tabs.wait(2s)
  expect color_at(tab, 257, 145).0 < 40
  expect color_at(tab, 88, 50) == stake_color
  expect color_at(tab, 152, 95).0 > 140 and color_at(tab, 257, 125).0 > 140
}

test "a loose rope lies on its own tent, and not on the board beside it" {
  set_time_limit(2m)

  // The rope from (150, 90) is loose, and its squiggle is 5 long.
  tab = camp_with_gear()
  tab.resize(1280, 800, pixel_ratio: 2.0)
  expect color_at(tab, 147, 86).2 > 200
  expect color_at(tab, 153, 94) == (0xe8, 0xae, 0x6b)
}

type Pixel = Int where -2000 <= it <= 4000
type CanvasWidth = Int where 200 <= it <= 4000

test "a pointer is taken to be where it is, on the canvas or dragged off it" (
  x: Pixel,
  y: Pixel,
  width: CanvasWidth,
) {
  spot = spot_under(PointerEvent { x: F64(x), y: F64(y), width: F64(width) })
  for (units, pixels) in [(spot.x, x), (spot.y, y)] {
    expect ((units + 12) * width - pixels * 344).abs() <= width
  }
}

// `x` and `y` are a point of the fence in meters, and `dx` and `dy` lead out of the field.
table Fence | x: F64 | y: F64 | dx: F64 | dy: F64 {
  north     | 11.0   | 0.0    | 0.0     | -1.0
  south     | 6.0    | 11.0   | 0.0     | 1.0
  west      | 0.0    | 5.0    | -1.0    | 0.0
  east      | 16.0   | 5.0    | 1.0     | 0.0
}

fn Fence.press(self, tab: test_tabs.BrowserTab, beyond: F64, is_finger: Bool = false) {
  (east, south) = (@x + @dx * beyond, @y + @dy * beyond)
  if is_finger { helpers.touch_at(tab, east, south) } else { click_at(tab, east, south) }
}

test "at each fence, a held piece stops, a mouse has to be on a piece, and a finger reaches 1 m" {
  set_time_limit(3m)
  (tab, fence) = (open_game(), Fence.all[each(0..4)])
  tab.press("b")
  if fence.dx != 0.0 { tab.press("r") }
  fence.press(tab, 0.5)
  tab.press("t")
  for beyond in [0.55, 0.1, -0.6] {
    fence.press(tab, beyond)
    expect tab.is_visible("Choose a piece on the field.")
  }

  fence.press(tab, -0.1)
  expect helpers.left(tab)[1] == "1 left"

  // This time there's half a meter between the board and the fence.
  tab.press("b")
  fence.press(tab, -0.75)
  tab.press("t")
  for (beyond, is_in_reach) in [(0.55, false), (0.4, true)] {
    fence.press(tab, beyond, is_finger: true)
    expect tab.is_enabled("Take it up") == is_in_reach
  }
}

test "at each fence, a held tent stops, and only a press on the tent itself singles out its camper" {
  set_time_limit(3m)
  (tab, fence) = (open_game(), Fence.all[each(0..4)])

  // Jun is on poor ground, and then Wren's tent is pitched against the fence.
  click_at(tab, 15.5, 0.5)
  if fence == :south {
    for _ in 0..2 { tab.press("r") }
  }

  fence.press(tab, 0.5)
  helpers.send_away(tab, 4)
  tab.press("n")
  for is_finger in [false, true] {
    for (beyond, name) in [(-0.1, "Wren"), (0.1, "Jun"), (0.55, "Jun")] {
      fence.press(tab, beyond, is_finger: is_finger)
      expect tab.has_text(css("figcaption"), name)
    }
  }
}
