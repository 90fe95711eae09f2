import test_tabs { BrowserTab, css, wait }
import ./helpers {
  click_at, color_at, field_name, juns_pitch, nightfall, open_game, open_phone, open_saved, pitched,
  placed, point_at, send_away, sent_away, touch_at,
}

with test_tabs

fn brightness(tab: BrowserTab, east: F64, south: F64) -> Int {
  (red, green, blue) = color_at(tab, east, south)
  (red + green + blue) / 3
}

// Jun is snug by the clay. Wren is in the northwest corner, where a pull of 6 beats two pegs in
// grass.
fn friday_evening() -> BrowserTab {
  tab = open_game()
  click_at(tab, 9.75, 2.25)
  for _ in 0..3 { tab.click("Rotate") }
  click_at(tab, 0.25, 0.25)
  send_away(tab, 4)
  tab
}

test "the night gives the stars that the evening promised" {
  set_time_limit(2m)
  tab = friday_evening()
  expect tab.is_visible("As it stands, the camp would earn 5 stars on Friday night.")
  tab.click("Let night fall")
  expect tab.is_visible("5 stars tonight")
  expect tab.texts(css(".tally")) == ["Snug 1 Flapping 0 Blown flat 1 Ropes to step over 0"]
}

test "the night has its own wind, whichever forecast was showing" {
  set_time_limit(2m)
  tab = friday_evening()
  tab.click("Sunday: gale from the south")
  expect tab.is_visible("As it stands, the camp would earn 0 stars on Sunday night.")
  tab.click("Let night fall")
  expect tab.is_visible("5 stars tonight")
  tab.click("Sleep until morning")
  expect tab.attribute("Saturday: gusts from the southeast", "aria-pressed") == "true"
}

test "at night the field is dark, a standing tent glows and a flattened one doesn't" {
  set_time_limit(2m)
  tab = friday_evening()
  expect brightness(tab, 1.5, 4.5) > 100
  tab.click("Let night fall")
  wait(4s)
  expect brightness(tab, 1.5, 4.5) < 50
  expect brightness(tab, 9.75, 2.1) > 190
  expect brightness(tab, 1.0, 0.75) < 100
}

test "no tent can be pitched until morning" {
  set_time_limit(2m)
  tab = friday_evening()
  click_at(tab, 6.25, 6.25)
  tab.click("Let night fall")
  click_at(tab, 5.75, 6.25)
  expect field_name(tab) == "The field, with 2 tents"
  tab.click("Sleep until morning")
  click_at(tab, 5.25, 6.25)
  expect field_name(tab) == "The field, with 3 tents"
}

test "a double click doesn't skip the night" {
  set_time_limit(2m)
  tab = friday_evening()
  tab.double_click("Let night fall")
  expect tab.is_visible("Friday night")
}

test "the least happy camper speaks, until the player points at another" {
  set_time_limit(2m)
  tab = friday_evening()
  tab.click("Let night fall")
  expect tab.texts(css("figcaption")) == ["Wren ☆☆☆☆☆"]
  point_at(tab, 9.75, 2.25)
  expect tab.texts(css("figure"))
    == ["“Was it windy? I never noticed. An easy stroll to the tap.” Jun ★★★★★"]
}

test "a rope across a doorway is counted everywhere, and a flashlight reveals it" {
  set_time_limit(2m)

  // The ropes on both sides of Priya's door run to one tree, and the way out is at (12.6, 7.8).
  tab = open_game()
  send_away(tab, 3)
  point_at(tab, 13.25, 5.75)
  expect tab.is_visible("1 rope")
  click_at(tab, 13.25, 5.75)
  send_away(tab, 2)
  tab.click("Let night fall")
  expect tab.texts(css(".tally dd")).last() == "1"
  expect tab.texts(css("tbody tr > *"))[4] == "1"

  red = (0xff, 0x4a, 0x3d)
  wait(1s)
  expect color_at(tab, 12.6, 7.8) != red
  wait(3s)
  expect color_at(tab, 12.6, 7.8) == red
}

test "an arrow key picks out a camper at night" {
  set_time_limit(2m)
  tab = friday_evening()
  tab.click("Let night fall")
  expect tab.texts(css("figcaption")) == ["Wren ☆☆☆☆☆"]
  point_at(tab, 5.25, 7.75)
  tab.press_in(css("#field"), "right")
  expect tab.texts(css("figcaption")) == ["Jun ★★★★★"]
}

fn speaker(tab: BrowserTab) -> Text { tab.texts(css("figcaption"))[0].cut(' ').0 }

// Jun and Wren will both give 3 stars, so Jun counts as the least happy. The aim is left on Wren.
fn two_tents_on_a_phone() -> BrowserTab {
  tab = open_phone(390, 844)
  for (east, south) in [(15.5, 0.5), (9.75, 2.25)] {
    touch_at(tab, east, south)
    tab.tap("Pitch here")
  }

  tab
}

test "a touch on the last tent, right where it was aimed, singles out its camper" {
  set_time_limit(2m)
  tab = two_tents_on_a_phone()
  send_away(tab, 4)
  tab.tap("Let night fall")
  expect tab.texts(css("figcaption")) == ["Jun ★★★☆☆"]
  touch_at(tab, 9.75, 2.25)
  expect tab.texts(css("figcaption")) == ["Wren ★★★☆☆"]
  touch_at(tab, 14.75, 1.0)
  expect speaker(tab) == "Jun"
}

// What the player did on Wren's tent before nightfall.
type History = pitched_it | aimed_a_tent | aimed_a_piece | touched_it_last_night

test "the least happy camper speaks until a tent is touched, clicked or pointed at, whatever came before" {
  set_time_limit(4m)
  history = History.all[each(0..History.all.size)]
  tab = two_tents_on_a_phone()
  if history == :aimed_a_piece { tab.tap("Board: 1 left") }
  if history is :aimed_a_tent | :aimed_a_piece {
    for south in [5.0, 2.25] { touch_at(tab, 9.75, south) }
  }

  if history == :aimed_a_piece { tab.tap("Put back") }
  send_away(tab, 4)
  tab.press("n")
  if history == :touched_it_last_night {
    for south in [5.0, 2.25] { touch_at(tab, 9.75, south) }
    tab.press("n")
    send_away(tab, 6)
    tab.press("n")
  }

  expect speaker(tab) == "Jun"
  match each("touch", "click", "point") {
    "touch" => touch_at(tab, 9.75, 2.25)
    "click" => click_at(tab, 9.75, 2.25)
    else => point_at(tab, 9.75, 2.25)
  }

  expect speaker(tab) == "Wren"
}

test "a mouse that stays where it pitched the last tent singles out nobody until it's clicked" {
  set_time_limit(2m)
  tab = open_game()
  send_away(tab, 4)
  for (east, south) in [(14.25, 1.25), (6.75, 3.5)] { click_at(tab, east, south) }
  point_at(tab, 6.8, 3.6)
  tab.press("n")
  expect speaker(tab) == "Rosa"
  click_at(tab, 6.8, 3.6)
  expect speaker(tab) == "Sami"
}

test "a press singles out a camper just where their tent is, even beside a slanting wall" {
  set_time_limit(4m)
  tab = open_saved(
    [juns_pitch, pitched(9.75, 2.25), placed("stake", 4.5, 2.5)] + sent_away(4) + [nightfall]
  )
  is_finger = each(true, false)

  // Wren is the least happy. Jun's dome reaches 1 m north and south of (6.75, 3.5), and its sides
  // slant in from 1.25 m to 0.75 m. The first spot is where the aim starts out.
  expect speaker(tab) == "Wren"
  for south in [0.0, -0.4, 0.4, -0.9, 0.9] {
    wall = 1.25 - south.abs() / 2.0
    for east in [0.0, wall + 0.1, wall - 0.1, -wall - 0.1, -wall + 0.1] {
      (x, y) = (6.75 + east, 3.5 + south)
      if is_finger { touch_at(tab, x, y) } else { click_at(tab, x, y) }
      expect speaker(tab) == (if east.abs() < wall { "Jun" } else { "Wren" })
    }
  }
}
