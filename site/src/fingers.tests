// Zooming and scrolling, which leave the game as it was.
import test_tabs { BrowserTab, css }
import ./helpers {
  juns_pitch, juns_row, left, nightfall, open_phone, pitched, placed, put_finger, sent_away,
  slide_finger, touch_at,
}

with test_tabs

const board_by_the_east = placed("board", 13.25, 6.5, is_turned: true)

fn pinch(tab: BrowserTab, first: (F64, F64), second: (F64, F64)) {
  put_finger(tab, first.0, first.1)
  put_finger(tab, second.0, second.1, finger: 2)
  away = if first.0 < second.0 { 2.0 } else { -2.0 }
  slide_finger(tab, first.0 - away, first.1)
  slide_finger(tab, second.0 + away, second.1, finger: 2)
  for finger in [1, 2] { tab.finger_up(finger: finger) }
}

test "a pinch leaves the tent where it was aimed, and one finger then drags the next" {
  set_time_limit(2m)
  tab = open_phone(390, 844)
  touch_at(tab, 9.75, 2.25)
  pinch(tab, (7.0, 5.0), (12.5, 5.0))
  expect tab.has_text(css(".prospect"), "hold 16") and tab.has_text(css(".prospect"), "3.0 m")
  tab.tap("Pitch here")
  expect juns_row(tab) == "Jun’s dome Snug 8 16 0 3.0 m ★★★★★"
  put_finger(tab, 4.0, 2.0)
  expect tab.is_visible("A tree is in the way.")
  slide_finger(tab, 9.75, 5.75)
  tab.finger_up()
  expect tab.is_visible("The tap has to be kept clear.")
}

test "a pinch that starts on another piece leaves the chosen one chosen" {
  set_time_limit(2m)
  tab = open_phone(390, 844, moves: [juns_pitch, placed("windbreak", 7.0, 5.75), board_by_the_east])
  tab.tap("Take up")
  touch_at(tab, 7.0, 5.75)
  expect tab.texts(css(".gain")) == ["Gain 2 stars"]
  pinch(tab, (13.25, 6.5), (10.0, 6.5))
  expect tab.is_visible("Without this windbreak:")
  tab.tap("Take it up")
  expect left(tab) == ["1 left", "0 left", "1 left"]
  expect juns_row(tab) == "Jun’s dome Snug 8 16 0 4.6 m ★★★★★"
}

// What the player is doing when the fingers land.
type Scene = tent_aimed | tent_not_aimed | piece_held | nothing_chosen | piece_chosen | night

fn open_scene(scene: Scene) -> BrowserTab {
  var moves: List<Text> = [
    juns_pitch,
    pitched(9.75, 2.25),
    board_by_the_east,
    placed("stake", 4.5, 2.5),
  ]
  if scene == :night { moves += sent_away(4) + [nightfall] }

  tab = open_phone(390, 844, moves: moves)
  if scene == :piece_held { tab.tap("Windbreak: 1 left") }
  if scene is :nothing_chosen | :piece_chosen { tab.tap("Take up") }
  match scene {
    :tent_aimed | :piece_held => touch_at(tab, 7.0, 5.75)
    :piece_chosen => touch_at(tab, 4.5, 2.5)
    :night => {
      touch_at(tab, 6.75, 3.0)
      expect tab.has_text(css("figcaption"), "Jun")
    }
    :tent_not_aimed | :nothing_chosen => {}
  }

  tab
}

// A finger lands on Wren's tent, on the board, or off the field on the panel.
type Landing = on_tent | on_board | on_panel

fn put_down(tab: BrowserTab, landing: Landing, finger: Int) {
  match landing {
    :on_tent => put_finger(tab, 9.75, 2.25, finger: finger)
    :on_board => put_finger(tab, 13.25, 6.5, finger: finger)
    :on_panel => tab.finger_down(css(".turn"), 8.0, 40.0, finger: finger)
  }
}

test "two fingers change nothing, wherever they land and whichever stays down" {
  set_time_limit(5m)
  scene = Scene.all[each(0..Scene.all.size)]
  tab = open_scene(scene)
  (before, save) = (tab.screen(), tab.stored(:local, "weekend"))
  for first in Landing.all {
    for second in Landing.all.filter(it => it != first) {
      put_down(tab, first, 1)
      if first == :on_board { slide_finger(tab, 13.0, 6.5) }
      put_down(tab, second, 2)

      // One finger lifts, and lands again while the other is still down.
      (lifted, kept) = if Int(first) < Int(second) { (1, 2) } else { (2, 1) }
      tab.finger_up(finger: lifted)
      put_finger(tab, 13.25, 7.0, finger: lifted)
      tab.finger_up(finger: lifted)
      slide_finger(tab, 13.25, 5.75, finger: kept)
      tab.finger_up(finger: kept)
      expect tab.screen() == before and tab.stored(:local, "weekend") == save
    }
  }

  // One finger still works.
  if scene == :night { touch_at(tab, 9.75, 2.25) } else { touch_at(tab, 13.25, 6.5) }
  expect tab.screen() != before
}

test "at night a swipe on the field scrolls the page, and the same camper goes on speaking" {
  set_time_limit(2m)
  tab = open_scene(:night)
  (before, top) = (tab.screen(), tab.bounding_box(css("#field")).y)
  put_finger(tab, 9.75, 2.25)
  slide_finger(tab, 9.75, -2.0)
  tab.finger_up()
  expect tab.bounding_box(css("#field")).y < top and tab.screen() == before
}
