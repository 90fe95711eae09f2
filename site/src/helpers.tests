import test_tabs { BrowserTab, css, open_blank_tab, open_tab, wait }

// These tests work in the field's units. The picture is 344 across, with 12 outside the fence.
pub fn to_pixels(tab: BrowserTab, x: Int, y: Int) -> (F64, F64) {
  scale = tab.bounding_box(css("#field")).width / 344.0
  (F64(x + 12) * scale, F64(y + 12) * scale)
}

pub fn open_game() -> BrowserTab {
  tab = open_tab("/")
  tab.set_frame_rate(2)
  tab
}

pub fn aim_at(tab: BrowserTab, column: Int, row: Int) {
  (x, y) = to_pixels(tab, column * 10 + 5, row * 10 + 5)
  tab.point_at(css("#field"), x, y)
}

pub fn pitch_at(tab: BrowserTab, column: Int, row: Int) {
  aim_at(tab, column, row)
  tab.pointer_down()
  tab.pointer_up()
}

pub fn send_away(tab: BrowserTab, count: Int) {
  for _ in 0..count { tab.click(css("button", showing: "No room?")) }
}

pub fn color_at(tab: BrowserTab, x: Int, y: Int) -> (Int, Int, Int) {
  wait(1s)
  (left, top) = to_pixels(tab, x, y)
  color = tab.color_at(css("#field"), left, top)
  (color.r, color.g, color.b)
}

pub fn field_name(tab: BrowserTab) -> Text { tab.name_of(css("#field")) }

// A whole weekend on field 1. Each pitch is a column, a row and a number of quarter turns.
const weekend = [
  (4, 11, 2), (12, 12, 3), (11, 17, 1), (26, 11, 0), (28, 3, 1), (16, 18, 3),
  (21, 20, 3), (18, 8, 0), (9, 9, 1), (13, 4, 3), (2, 3, 1), (21, 14, 1),
  (16, 14, 3), (7, 18, 0), (29, 6, 1), (29, 19, 0), (4, 7, 1), (23, 4, 3),
]

// Pitches one day's tents. Each starts out facing the same way as the last.
pub fn pitch_day(tab: BrowserTab, day: Int) {
  for index in day * 6..day * 6 + 6 {
    (column, row, turns) = weekend[index]
    turned = if index == 0 { 0 } else { weekend[index - 1].2 }
    for _ in 0..(turns - turned).floor_mod(4) { tab.click("Rotate") }
    pitch_at(tab, column, row)
  }
}

// The save of field 1 after these moves, each of which is written as it's saved.
pub fn save_of(moves: [Text]) -> Text { `{"field":1,"moves":[` + moves.join(",") + "]}" }

pub fn open_saved(moves: [Text]) -> BrowserTab {
  tab = open_game()
  tab.store(:local, "weekend", save_of(moves))
  tab
}

pub fn open_phone(width: Int, height: Int, moves: [Text] = []) -> BrowserTab {
  tab = open_blank_tab()
  tab.add_touch_screen()
  tab.resize(width, height)
  tab.store(:local, "weekend", save_of(moves))
  tab.visit("/")
  tab.set_frame_rate(2)
  tab
}

pub const juns_pitch = `{"pitch":{"column":13,"row":7,"turns":0}}`

pub fn placed(kind: Str, column: Int, row: Int) -> Text {
  `{"place":{"kind":"`
    + kind
    + `","column":`
    + "{column}"
    + `,"row":`
    + "{row}"
    + `,"is_turned":false}}`
}

pub fn taken_up(index: Int) -> Text { `{"take_up":` + "{index}}" }

// From here on a spot is in meters, as in the ticket's cases.
pub fn meters_to_pixels(tab: BrowserTab, east: F64, south: F64) -> (F64, F64) {
  to_pixels(tab, (east * 20.0).to_int_clamped(), (south * 20.0).to_int_clamped())
}

pub fn point_at(tab: BrowserTab, east: F64, south: F64) {
  (x, y) = meters_to_pixels(tab, east, south)
  tab.point_at(css("#field"), x, y)
}

pub fn click_at(tab: BrowserTab, east: F64, south: F64) {
  point_at(tab, east, south)
  tab.pointer_down()
  tab.pointer_up()
}

pub fn put_finger(tab: BrowserTab, east: F64, south: F64, finger: Int = 1) {
  (x, y) = meters_to_pixels(tab, east, south)
  tab.finger_down(css("#field"), x, y, finger: finger)
}

pub fn slide_finger(tab: BrowserTab, east: F64, south: F64, finger: Int = 1) {
  (x, y) = meters_to_pixels(tab, east, south)
  tab.finger_move(css("#field"), x, y, finger: finger)
}

pub fn touch_at(tab: BrowserTab, east: F64, south: F64) {
  put_finger(tab, east, south)
  tab.finger_up()
}

pub fn left(tab: BrowserTab) -> List<Text> { tab.texts(css(".tray small")) }
pub fn in_hand(tab: BrowserTab) -> Text { tab.texts(css(".turn h2")).join("") }
pub fn juns_row(tab: BrowserTab) -> Text { tab.texts(css("tbody tr"))[0] }
