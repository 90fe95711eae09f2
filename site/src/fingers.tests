import test_tabs { BrowserTab, css }
import ./helpers {
  juns_pitch, juns_row, left, open_phone, placed, put_finger, slide_finger, touch_at,
}

with test_tabs

const board_by_the_east = `{"place":{"kind":"board","column":26,"row":11,"is_turned":true}}`

fn pinch(tab: BrowserTab, first: (F64, F64), second: (F64, F64)) {
  put_finger(tab, first.0, first.1)
  put_finger(tab, second.0, second.1, finger: 2)
  away = if first.0 < second.0 { 2.0 } else { -2.0 }
  slide_finger(tab, first.0 - away, first.1)
  slide_finger(tab, second.0 + away, second.1, finger: 2)
  for finger in [1, 2] { tab.finger_up(finger: finger) }
}

test "a pinch leaves the tent where it was aimed, and one finger then drags the next" {
  set_time_limit(2m)
  tab = open_phone(390, 844)
  touch_at(tab, 9.75, 2.25)
  pinch(tab, (7.0, 5.0), (12.5, 5.0))
  expect tab.has_text(css(".prospect"), "hold 16") and tab.has_text(css(".prospect"), "3.0 m")
  tab.tap("Pitch here")
  expect juns_row(tab) == "Jun’s dome Snug 8 16 0 3.0 m ★★★★★"
  put_finger(tab, 4.0, 2.0)
  expect tab.is_visible("A tree is in the way.")
  slide_finger(tab, 9.75, 5.75)
  tab.finger_up()
  expect tab.is_visible("The tap has to be kept clear.")
}

test "a pinch that starts on another piece leaves the chosen one chosen" {
  set_time_limit(2m)
  tab = open_phone(390, 844, moves: [juns_pitch, placed("windbreak", 12, 11), board_by_the_east])
  tab.tap("Take up")
  touch_at(tab, 7.0, 5.75)
  expect tab.texts(css(".gain")) == ["Gain 2 stars"]
  pinch(tab, (13.25, 6.5), (10.0, 6.5))
  expect tab.is_visible("Without this windbreak:")
  tab.tap("Take it up")
  expect left(tab) == ["1 left", "0 left", "1 left"]
  expect juns_row(tab) == "Jun’s dome Snug 8 16 0 4.6 m ★★★★★"
}
