import test_tabs { BrowserTab, css, wait }
import ./helpers { click_at, color_at, field_name, left, open_game, point_at, press_all, send_away }

with test_tabs

fn prospect(tab: BrowserTab) -> List<Text> { tab.texts(css(".prospect dd")) }

test "the panel says how a pitch would do, before it's made" {
  set_time_limit(2m)

  // Jun's dome gets four pegs in grass and two in the clay to its east, and is four cells wide to
  // the breeze. Just inside its door is (9.75, 2.75), 3 m north of the tap.
  tab = open_game()
  point_at(tab, 9.75, 2.25)
  expect prospect(tab) == ["★★★★★", "Snug pull 8, hold 16", "No ropes 3.0 m", "No change"]
}

test "a later night's forecast can be tried" {
  set_time_limit(2m)
  tab = open_game()
  tab.click("Sunday: gale from the south")
  point_at(tab, 9.75, 2.25)
  expect tab.is_visible("On Sunday")
  expect prospect(tab)[..2] == ["☆☆☆☆☆", "Blown flat pull 20, hold 16"]
}

test "the panel says why a tent won't fit" {
  set_time_limit(2m)
  tab = open_game()
  click_at(tab, 6.75, 2.25)
  for (east, south, reason) in [
    (4.25, 2.25, "A tree is in the way."),
    (9.75, 5.75, "The tap has to be kept clear."),
    (7.25, 2.25, "Jun’s tent is in the way."),
    (6.75, 4.25, "That would cut Jun off from the tap."),
    (6.75, 10.75, "There’s no way to the tap from that door. Try rotating the tent."),
  ] {
    point_at(tab, east, south)
    expect tab.is_visible(reason) and tab.is_disabled("Pitch here")
  }
}

test "the queue moves up as campers are pitched or sent away" {
  set_time_limit(2m)
  tab = open_game()
  expect tab.texts(css(".queue li")) == ["Wren", "Nell", "Priya", "Rosa", "Sami"]
  tab.click("Pitch here")
  tab.click("No room? Send Wren away")
  expect tab.texts(css(".turn hgroup")) == ["Friday, arrival 3 of 6 Nell’s pyramid tent"]
  expect tab.texts(css(".queue li")) == ["Priya", "Rosa", "Sami"]
  expect field_name(tab) == "The field, with 1 tent"
}

test "a tent that would shelter a neighbor says so, and turns their badge green" {
  set_time_limit(2m)

  // Wren's ridge tent flaps on open grass, with a pull of 8 against a hold of 8.
  tab = open_game()
  send_away(tab, 1)
  click_at(tab, 7.75, 1.75)
  point_at(tab, 9.25, 1.75)
  expect prospect(tab).last() == "Gain 2 stars"
  expect color_at(tab, 7.75, 1.35) == (0x17, 0x80, 0x3c)
}

test "the forecast's arrows point the way that the wind blows" {
  set_time_limit(2m)

  // An arrow that points down is turned to the west, the northwest and the north.
  tab = open_game()
  for day, degrees in [90, 135, 180] {
    style = tab.attribute(css(".forecast button:nth-child({day + 1}) .vane"), "style") else ""
    expect style.contains(" {degrees}deg")
  }
}

test "the panel says what each piece is for, and its buttons leave the focus on the field" {
  set_time_limit(2m)
  tab = open_game()
  click_at(tab, 6.75, 3.75)
  send_away(tab, 5)
  for (key, east, south, purpose, gain) in [
    ("s", 4.5, 2.5, "A strong anchor for three ropes, in any soil.", "No change"),
    ("b", 7.0, 4.75, "Keeps ropes off a path.", "Lose 2 stars"),
    ("w", 7.0, 5.75, "Stops the wind, but also ropes and walkers.", "Lose 2 stars"),
  ] {
    tab.press(key)
    point_at(tab, east, south)
    expect tab.is_visible("The gate is shut") and tab.is_visible(purpose)
    expect tab.texts(css(".gain")) == [gain] and tab.is_disabled("Rotate") == (key == "s")
  }

  tab.click("Place here")
  expect left(tab)[2] == "0 left" and tab.is_focused(css("#field"))
  press_all(tab, ["t", "right"])
  wait(1s)
  tab.click("Take it up")
  expect left(tab)[2] == "1 left" and tab.is_focused(css("#field"))
}
