import test_tabs { BrowserTab, css, open_tab, wait }

// These tests work in the field's units. The picture is 344 across, with 12 outside the fence.
pub fn to_pixels(tab: BrowserTab, x: Int, y: Int) -> (F64, F64) {
  scale = tab.bounding_box(css("#field")).width / 344.0
  (F64(x + 12) * scale, F64(y + 12) * scale)
}

pub fn open_game() -> BrowserTab {
  tab = open_tab("/")
  tab.set_frame_rate(2)
  tab
}

pub fn aim_at(tab: BrowserTab, column: Int, row: Int) {
  (x, y) = to_pixels(tab, column * 10 + 5, row * 10 + 5)
  tab.point_at(css("#field"), x, y)
}

pub fn pitch_at(tab: BrowserTab, column: Int, row: Int) {
  aim_at(tab, column, row)
  tab.pointer_down()
  tab.pointer_up()
}

pub fn color_at(tab: BrowserTab, x: Int, y: Int) -> (Int, Int, Int) {
  wait(1s)
  (left, top) = to_pixels(tab, x, y)
  color = tab.color_at(css("#field"), left, top)
  (color.r, color.g, color.b)
}

pub fn field_name(tab: BrowserTab) -> Text { tab.name_of(css("#field")) }
