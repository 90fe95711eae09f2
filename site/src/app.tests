import test_tabs { css }
import ./helpers { click_at, field_name, open_game, point_at, put_finger, slide_finger }

with test_tabs

test "a click pitches one tent, even if it's a double click" {
  set_time_limit(2m)
  tab = open_game()
  click_at(tab, 6.75, 3.75)
  click_at(tab, 6.75, 3.75)
  expect field_name(tab) == "The field, with 1 tent"
}

test "a click on the tap or a tree pitches nothing" {
  set_time_limit(2m)
  tab = open_game()
  for (east, south) in [(9.75, 5.75), (4.25, 2.25)] { click_at(tab, east, south) }
  expect field_name(tab) == "The field, with 0 tents"
}

test "a right click rotates the tent, and doesn't pitch it" {
  set_time_limit(2m)
  tab = open_game()
  point_at(tab, 6.75, 3.75)
  expect tab.has_text(css(".prospect"), "pull 8,")
  tab.right_click(css("#field"))
  expect tab.has_text(css(".prospect"), "pull 10,")
  expect field_name(tab) == "The field, with 0 tents"
}

test "a click on the fence pitches the tent just inside it" {
  set_time_limit(2m)
  tab = open_game()
  click_at(tab, 0.25, 5.25)
  expect field_name(tab) == "The field, with 1 tent"
}

test "on a phone, a finger aims and the button pitches" {
  set_time_limit(2m)
  tab = open_game()
  tab.resize(390, 800)
  expect not tab.overflows_horizontally(css("html"))
  put_finger(tab, 6.75, 3.75)
  slide_finger(tab, 9.75, 2.25)
  if each(true, false) { tab.finger_up() } else { tab.cancel_touch() }
  expect field_name(tab) == "The field, with 0 tents"
  tab.tap("Pitch here")
  expect tab.has_text(css("tbody"), "3.0 m")
}

test "the page stands up to random use" {
  set_time_limit(5m)
  tab = open_game()
  tab.resize(390, 800)
  tab.run_random_steps(30)
}
