// Helpers for the page's tests. Every position is in meters east and south of the fence's northwest
// corner, and is exact to 5 cm.
import test_tabs { BrowserTab, css, open_blank_tab, open_tab, wait }

// Where a position is on the canvas. The picture is 344 steps of 5 cm across, with 12 of them
// outside the fence on each side.
pub fn to_pixels(tab: BrowserTab, east: F64, south: F64) -> (F64, F64) {
  scale = tab.bounding_box(css("#field")).width / 344.0
  (((east * 20.0).round() + 12.0) * scale, ((south * 20.0).round() + 12.0) * scale)
}

pub fn open_game() -> BrowserTab {
  tab = open_tab("/")
  tab.set_frame_rate(2)
  tab
}

pub fn send_away(tab: BrowserTab, count: Int) {
  for _ in 0..count { tab.click(css("button", showing: "No room?")) }
}

pub fn color_at(tab: BrowserTab, east: F64, south: F64) -> (Int, Int, Int) {
  wait(1s)
  (x, y) = to_pixels(tab, east, south)
  color = tab.color_at(css("#field"), x, y)
  (color.r, color.g, color.b)
}

pub fn field_name(tab: BrowserTab) -> Text { tab.name_of(css("#field")) }

// A whole weekend on field 1. Each pitch is where to click, and a number of quarter turns.
const weekend = [
  (2.25, 5.75, 2), (6.25, 6.25, 3), (5.75, 8.75, 1),
  (13.25, 5.75, 0), (14.25, 1.75, 1), (8.25, 9.25, 3),
  (10.75, 10.25, 3), (9.25, 4.25, 0), (4.75, 4.75, 1),
  (6.75, 2.25, 3), (1.25, 1.75, 1), (10.75, 7.25, 1),
  (8.25, 7.25, 3), (3.75, 9.25, 0), (14.75, 3.25, 1),
  (14.75, 9.75, 0), (2.25, 3.75, 1), (11.75, 2.25, 3),
]

// Pitches one day's tents. Each starts out facing the same way as the last.
pub fn pitch_day(tab: BrowserTab, day: Int) {
  for index in day * 6..day * 6 + 6 {
    (east, south, turns) = weekend[index]
    turned = if index == 0 { 0 } else { weekend[index - 1].2 }
    for _ in 0..(turns - turned).floor_mod(4) { tab.click("Rotate") }
    click_at(tab, east, south)
  }
}

// These write moves as they're saved, without the page's own code. A tent or a piece is given by
// where a player would click to put it down.
pub fn pitched(east: F64, south: F64, turns: Int = 0) -> Text {
  // A tent is saved by one corner of the cell that's clicked, which goes round as the tent turns.
  (right, down) = [(-0.25, -0.25), (0.25, -0.25), (0.25, 0.25), (-0.25, 0.25)][turns]
  `{"pitch":{` + grid_point(east + right, south + down) + `,"turns":` + "{turns}}}"
}

pub fn placed(kind: Str, east: F64, south: F64, is_turned: Bool = false) -> Text {
  // A board or a windbreak is saved by its northwest corner.
  (half_width, half_height) = if kind == "stake" {
    (0.0, 0.0)
  } else if is_turned {
    (0.25, 1.0)
  } else {
    (1.0, 0.25)
  }

  corner = grid_point(east - half_width, south - half_height)
  `{"place":{"kind":"` + kind + `",` + corner + `,"is_turned":` + "{is_turned}}}"
}

fn grid_point(east: F64, south: F64) -> Text {
  (column, row) = (east * 2.0, south * 2.0)
  if column != column.round() or row != row.round() { panic("that's not on the half-meter grid") }
  `"column":` + column.to_fixed(0) + `,"row":` + row.to_fixed(0)
}

pub fn taken_up(index: Int) -> Text { `{"take_up":` + "{index}}" }
pub fn sent_away(count: Size) -> List<Text> { List.filled(count, `"turn_away"`) }

pub const nightfall: Text = `"nightfall"`
pub const morning: Text = `"morning"`
pub const juns_pitch = pitched(6.75, 3.75)

pub fn save_of(moves: [Text], field: Int = 1) -> Text {
  `{"field":` + "{field}" + `,"moves":[` + moves.join(",") + "]}"
}

pub fn open_saved(moves: [Text], field: Int = 1) -> BrowserTab {
  tab = open_game()
  tab.store(:local, "weekend", save_of(moves, field: field))
  tab
}

pub fn open_phone(width: Int, height: Int, moves: [Text] = []) -> BrowserTab {
  tab = open_blank_tab()
  tab.add_touch_screen()
  tab.resize(width, height)
  tab.store(:local, "weekend", save_of(moves))
  tab.visit("/")
  tab.set_frame_rate(2)
  tab
}

pub fn point_at(tab: BrowserTab, east: F64, south: F64) {
  (x, y) = to_pixels(tab, east, south)
  tab.point_at(css("#field"), x, y)
}

pub fn click_at(tab: BrowserTab, east: F64, south: F64) {
  point_at(tab, east, south)
  tab.pointer_down()
  tab.pointer_up()
}

pub fn put_finger(tab: BrowserTab, east: F64, south: F64, finger: Int = 1) {
  (x, y) = to_pixels(tab, east, south)
  tab.finger_down(css("#field"), x, y, finger: finger)
}

pub fn slide_finger(tab: BrowserTab, east: F64, south: F64, finger: Int = 1) {
  (x, y) = to_pixels(tab, east, south)
  tab.finger_move(css("#field"), x, y, finger: finger)
}

pub fn touch_at(tab: BrowserTab, east: F64, south: F64) {
  put_finger(tab, east, south)
  tab.finger_up()
}

pub fn press_all(tab: BrowserTab, keys: [Str]) {
  for key in keys { tab.press(key) }
}

pub fn last_move_is(tab: BrowserTab, move: Str) -> Bool {
  tab.stored(:local, "weekend") is some(saved) and saved.ends_with(move + "]}")
}

// The pull, the hold and the walk that the panel gives for the tent in hand.
pub fn figures(tab: BrowserTab) -> Text { tab.texts(css(".prospect small")).join(", ") }

pub fn left(tab: BrowserTab) -> List<Text> { tab.texts(css(".tray small")) }
pub fn in_hand(tab: BrowserTab) -> Text { tab.texts(css(".turn h2")).join("") }
pub fn juns_row(tab: BrowserTab) -> Text { tab.texts(css("tbody tr"))[0] }
