import test_tabs { BrowserTab, css, wait }
import ./helpers { click_at, color_at, field_name, open_game, point_at, send_away }

with test_tabs

fn brightness(tab: BrowserTab, east: F64, south: F64) -> Int {
  (red, green, blue) = color_at(tab, east, south)
  (red + green + blue) / 3
}

// Jun is snug by the clay. Wren is in the northwest corner, where a pull of 6 beats two pegs in
// grass.
fn friday_evening() -> BrowserTab {
  tab = open_game()
  click_at(tab, 9.75, 2.25)
  for _ in 0..3 { tab.click("Rotate") }
  click_at(tab, 0.25, 0.25)
  send_away(tab, 4)
  tab
}

test "the night gives the stars that the evening promised" {
  set_time_limit(2m)
  tab = friday_evening()
  expect tab.is_visible("As it stands, the camp would earn 5 stars on Friday night.")
  tab.click("Let night fall")
  expect tab.is_visible("5 stars tonight")
  expect tab.texts(css(".tally")) == ["Snug 1 Flapping 0 Blown flat 1 Ropes to step over 0"]
}

test "the night has its own wind, whichever forecast was showing" {
  set_time_limit(2m)
  tab = friday_evening()
  tab.click("Sunday: gale from the south")
  expect tab.is_visible("As it stands, the camp would earn 0 stars on Sunday night.")
  tab.click("Let night fall")
  expect tab.is_visible("5 stars tonight")
  tab.click("Sleep until morning")
  expect tab.attribute("Saturday: gusts from the southeast", "aria-pressed") == "true"
}

test "at night the field is dark, a standing tent glows and a flattened one doesn't" {
  set_time_limit(2m)
  tab = friday_evening()
  expect brightness(tab, 1.5, 4.5) > 100
  tab.click("Let night fall")
  wait(4s)
  expect brightness(tab, 1.5, 4.5) < 50
  expect brightness(tab, 9.75, 2.1) > 190
  expect brightness(tab, 1.0, 0.75) < 100
}

test "no tent can be pitched until morning" {
  set_time_limit(2m)
  tab = friday_evening()
  click_at(tab, 6.25, 6.25)
  tab.click("Let night fall")
  click_at(tab, 5.75, 6.25)
  expect field_name(tab) == "The field, with 2 tents"
  tab.click("Sleep until morning")
  click_at(tab, 5.25, 6.25)
  expect field_name(tab) == "The field, with 3 tents"
}

test "a double click doesn't skip the night" {
  set_time_limit(2m)
  tab = friday_evening()
  tab.double_click("Let night fall")
  expect tab.is_visible("Friday night")
}

test "the least happy camper speaks, until the player points at another" {
  set_time_limit(2m)
  tab = friday_evening()
  tab.click("Let night fall")
  expect tab.texts(css("figcaption")) == ["Wren ☆☆☆☆☆"]
  point_at(tab, 9.75, 2.25)
  expect tab.texts(css("figure"))
    == ["“Was it windy? I never noticed. An easy stroll to the tap.” Jun ★★★★★"]
}

test "a rope across a doorway is counted everywhere, and a flashlight reveals it" {
  set_time_limit(2m)

  // The ropes on both sides of Priya's door run to one tree, and the way out is at (12.6, 7.8).
  tab = open_game()
  send_away(tab, 3)
  point_at(tab, 13.25, 5.75)
  expect tab.is_visible("1 rope")
  click_at(tab, 13.25, 5.75)
  send_away(tab, 2)
  tab.click("Let night fall")
  expect tab.texts(css(".tally dd")).last() == "1"
  expect tab.texts(css("tbody tr > *"))[4] == "1"

  red = (0xff, 0x4a, 0x3d)
  wait(1s)
  expect color_at(tab, 12.6, 7.8) != red
  wait(3s)
  expect color_at(tab, 12.6, 7.8) == red
}

test "an arrow key picks out a camper at night" {
  set_time_limit(2m)
  tab = friday_evening()
  tab.click("Let night fall")
  expect tab.texts(css("figcaption")) == ["Wren ☆☆☆☆☆"]
  point_at(tab, 5.25, 7.75)
  tab.press_in(css("#field"), "right")
  expect tab.texts(css("figcaption")) == ["Jun ★★★★★"]
}
