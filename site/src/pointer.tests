// What a mouse or one finger does on the field.
import test_tabs { BrowserTab, css }
import ./helpers {
  click_at, field_name, figures, last_move_is, left, open_game, open_phone, pitched, point_at,
  put_finger, send_away, slide_finger, touch_at,
}

with test_tabs

test "a click pitches one tent, even if it's a double click" {
  set_time_limit(2m)
  tab = open_game()
  click_at(tab, 6.75, 3.75)
  click_at(tab, 6.75, 3.75)
  expect field_name(tab) == "The field, with 1 tent"
}

test "a click on the tap or a tree pitches nothing" {
  set_time_limit(2m)
  tab = open_game()
  for (east, south) in [(9.75, 5.75), (4.25, 2.25)] { click_at(tab, east, south) }
  expect field_name(tab) == "The field, with 0 tents"
}

test "a right click rotates the tent, and doesn't pitch it" {
  set_time_limit(2m)
  tab = open_game()
  point_at(tab, 6.75, 3.75)
  expect tab.has_text(css(".prospect"), "pull 8,")
  tab.right_click(css("#field"))
  expect tab.has_text(css(".prospect"), "pull 10,")
  expect field_name(tab) == "The field, with 0 tents"
}

test "a click with Ctrl held turns the door to the west, and pitches nothing" {
  set_time_limit(2m)
  tab = open_game()
  tab.key_down("ctrl")
  click_at(tab, 9.75, 2.25)
  tab.key_up("ctrl")
  expect field_name(tab) == "The field, with 0 tents"
  expect tab.is_visible("Flapping") and figures(tab) == "pull 10, hold 16, 5.2 m"
  tab.click("Pitch here")
  expect last_move_is(tab, pitched(9.75, 2.25, turns: 1))
}

test "a click on the fence pitches the tent just inside it" {
  set_time_limit(2m)
  tab = open_game()
  click_at(tab, 0.25, 5.25)
  expect field_name(tab) == "The field, with 1 tent"
}

test "on a phone, a finger aims and the button pitches" {
  set_time_limit(2m)
  tab = open_game()
  tab.resize(390, 800)
  expect not tab.overflows_horizontally(css("html"))
  put_finger(tab, 6.75, 3.75)
  slide_finger(tab, 9.75, 2.25)
  if each(true, false) { tab.finger_up() } else { tab.cancel_touch() }
  expect field_name(tab) == "The field, with 0 tents"
  tab.tap("Pitch here")
  expect tab.has_text(css("tbody"), "3.0 m")
}

test "a mouse that's held down goes on aiming off the canvas" {
  set_time_limit(2m)
  tab = open_game()
  point_at(tab, 9.75, 5.75)
  tab.pointer_down()
  point_at(tab, 9.75, -1.0)
  tab.pointer_up()
  expect figures(tab).ends_with("hold 12, 4.0 m")
}

test "a finger that slides off the canvas leaves the tent at the fence" {
  set_time_limit(2m)
  tab = open_phone(390, 844)
  put_finger(tab, 9.75, 2.25)
  slide_finger(tab, 9.75, -3.0)
  tab.finger_up()
  expect figures(tab).ends_with("hold 12, 4.0 m")
  tab.tap("Pitch here")
  expect last_move_is(tab, pitched(9.75, 1.25))
}

type Pixel = Int where -2000 <= it <= 4000
type CanvasWidth = Int where 200 <= it <= 4000

test "a pointer is taken to be where it is, on the canvas or dragged off it" (
  x: Pixel,
  y: Pixel,
  width: CanvasWidth,
) {
  spot = spot_under(PointerEvent { x: F64(x), y: F64(y), width: F64(width) })
  for (units, pixels) in [(spot.x, x), (spot.y, y)] {
    expect ((units + 12) * width - pixels * 344).abs() <= width
  }
}

// `x` and `y` are a point of the fence in meters, and `dx` and `dy` lead out of the field.
table Fence | x: F64 | y: F64 | dx: F64 | dy: F64 {
  north     | 11.0   | 0.0    | 0.0     | -1.0
  south     | 6.0    | 11.0   | 0.0     | 1.0
  west      | 0.0    | 5.0    | -1.0    | 0.0
  east      | 16.0   | 5.0    | 1.0     | 0.0
}

fn Fence.press(self, tab: BrowserTab, beyond: F64, is_finger: Bool = false) {
  (east, south) = (@x + @dx * beyond, @y + @dy * beyond)
  if is_finger { touch_at(tab, east, south) } else { click_at(tab, east, south) }
}

test "at each fence, a held piece stops, a mouse has to be on a piece, and a finger reaches 1 m" {
  set_time_limit(3m)
  (tab, fence) = (open_game(), Fence.all[each(0..4)])
  tab.press("b")
  if fence.dx != 0.0 { tab.press("r") }
  fence.press(tab, 0.5)
  tab.press("t")
  for beyond in [0.55, 0.1, -0.6] {
    fence.press(tab, beyond)
    expect tab.is_visible("Choose a piece on the field.")
  }

  fence.press(tab, -0.1)
  expect left(tab)[1] == "1 left"

  // This time there's half a meter between the board and the fence.
  tab.press("b")
  fence.press(tab, -0.75)
  tab.press("t")
  for (beyond, is_in_reach) in [(0.55, false), (0.4, true)] {
    fence.press(tab, beyond, is_finger: true)
    expect tab.is_enabled("Take it up") == is_in_reach
  }
}

test "at each fence, a held tent stops, and only a press on the tent itself singles out its camper" {
  set_time_limit(3m)
  (tab, fence) = (open_game(), Fence.all[each(0..4)])

  // Jun is on poor ground, and then Wren's tent is pitched against the fence.
  click_at(tab, 15.5, 0.5)
  if fence == :south {
    for _ in 0..2 { tab.press("r") }
  }

  fence.press(tab, 0.5)
  send_away(tab, 4)
  tab.press("n")
  for is_finger in [false, true] {
    for (beyond, name) in [(-0.1, "Wren"), (0.1, "Jun"), (0.55, "Jun")] {
      fence.press(tab, beyond, is_finger: is_finger)
      expect tab.has_text(css("figcaption"), name)
    }
  }
}
