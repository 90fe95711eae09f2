import test_tabs { css }
import ./helpers { aim_at, field_name, open_game, pitch_at }

with test_tabs

test "a click pitches one tent, even if it's a double click" {
  tab = open_game()
  pitch_at(tab, 13, 7)
  pitch_at(tab, 13, 7)
  expect field_name(tab) == "The field, with 1 tent"
}

test "a click on the tap or a tree pitches nothing" {
  tab = open_game()
  for (column, row) in [(19, 11), (8, 4)] { pitch_at(tab, column, row) }
  expect field_name(tab) == "The field, with 0 tents"
}

test "a right click doesn't pitch" {
  tab = open_game()
  aim_at(tab, 13, 7)
  tab.right_click(css("#field"))
  expect field_name(tab) == "The field, with 0 tents"
}

test "a click on the fence pitches the tent just inside it" {
  tab = open_game()
  pitch_at(tab, 0, 10)
  expect field_name(tab) == "The field, with 1 tent"
}
