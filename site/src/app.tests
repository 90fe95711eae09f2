import test_tabs { css }
import ./helpers { aim_at, field_name, open_game, pitch_at }

with test_tabs

test "a click pitches one tent, even if it's a double click" {
  set_time_limit(2m)
  tab = open_game()
  pitch_at(tab, 13, 7)
  pitch_at(tab, 13, 7)
  expect field_name(tab) == "The field, with 1 tent"
}

test "a click on the tap or a tree pitches nothing" {
  set_time_limit(2m)
  tab = open_game()
  for (column, row) in [(19, 11), (8, 4)] { pitch_at(tab, column, row) }
  expect field_name(tab) == "The field, with 0 tents"
}

test "a right click rotates the tent, and doesn't pitch it" {
  set_time_limit(2m)
  tab = open_game()
  aim_at(tab, 13, 7)
  expect tab.has_text(css(".prospect"), "pull 8,")
  tab.right_click(css("#field"))
  expect tab.has_text(css(".prospect"), "pull 10,")
  expect field_name(tab) == "The field, with 0 tents"
}

test "a click on the fence pitches the tent just inside it" {
  set_time_limit(2m)
  tab = open_game()
  pitch_at(tab, 0, 10)
  expect field_name(tab) == "The field, with 1 tent"
}

test "on a phone, a finger aims and the button pitches" {
  set_time_limit(2m)
  tab = open_game()
  tab.resize(390, 800)
  expect not tab.overflows_horizontally(css("html"))
  (start, end) = (helpers.to_pixels(tab, 135, 75), helpers.to_pixels(tab, 195, 45))
  tab.finger_down(css("#field"), start.0, start.1)
  tab.finger_move(css("#field"), end.0, end.1)
  if each(true, false) { tab.finger_up() } else { tab.cancel_touch() }
  expect field_name(tab) == "The field, with 0 tents"
  tab.tap("Pitch here")
  expect tab.has_text(css("tbody"), "3.0 m")
}

test "the page stands up to random use" {
  set_time_limit(5m)
  tab = open_game()
  tab.resize(390, 800)
  tab.run_random_steps(30)
}
