import test_tabs { css }
import ./helpers { field_name, open_game, send_away }

with test_tabs

test "a day can be played by keyboard" {
  set_time_limit(2m)
  tab = open_game()
  for _ in 0..6 { tab.press("right") }
  for _ in 0..3 { tab.press("up") }
  tab.press("enter")
  expect tab.texts(css("tbody tr")) == ["Jun’s dome Snug 8 16 0 3.0 m ★★★★★"]

  // Side on, the dome is five cells wide to the wind.
  tab.press("ctrl+z")
  tab.press("r")
  expect field_name(tab) == "The field, with 0 tents"
  expect tab.has_text(css(".prospect"), "pull 10,")
}

test "N brings the night only in the evening, and holding it doesn't skip the night" {
  set_time_limit(2m)
  tab = open_game()
  tab.press("n")
  expect tab.is_visible("Jun’s dome")
  send_away(tab, 6)
  tab.key_down("n")
  tab.key_repeat("n")
  tab.key_up("n")
  expect tab.is_visible("Friday night")
  tab.press("n")
  expect tab.is_visible("Saturday, arrival 1 of 6")
}

test "Enter on a button doesn't pitch a tent too" {
  set_time_limit(2m)
  tab = open_game()
  tab.press_in("Rotate", "enter")
  expect field_name(tab) == "The field, with 0 tents"
}

test "the field has the keys again in the morning" {
  set_time_limit(2m)
  tab = open_game()
  send_away(tab, 6)
  tab.click("Let night fall")
  tab.click("Sleep until morning")
  tab.press("enter")
  expect field_name(tab) == "The field, with 1 tent"
}
