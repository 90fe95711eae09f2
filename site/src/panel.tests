import test_tabs { BrowserTab, css }
import ./helpers { aim_at, field_name, open_game, pitch_at }

with test_tabs

fn prospect(tab: BrowserTab) -> List<Text> { tab.texts(css(".prospect dd")) }

test "the panel says how a pitch would do, before it's made" {
  set_time_limit(2m)

  // Jun's dome gets four pegs in grass and two in the clay to its east, and is four cells wide to
  // the breeze. Just inside its door is (19, 5), six cells north of the tap.
  tab = open_game()
  aim_at(tab, 19, 4)
  expect prospect(tab) == ["★★★★★", "Snug pull 8, hold 16", "No ropes 3.0 m", "No change"]
}

test "a later night's forecast can be tried" {
  set_time_limit(2m)
  tab = open_game()
  tab.click("Sunday: gale from the south")
  aim_at(tab, 19, 4)
  expect tab.is_visible("On Sunday")
  expect prospect(tab)[..2] == ["☆☆☆☆☆", "Blown flat pull 20, hold 16"]
}

test "the panel says why a tent won't fit" {
  set_time_limit(2m)
  tab = open_game()
  pitch_at(tab, 13, 4)
  for (column, row, reason) in [
    (8, 4, "A tree is in the way."),
    (19, 11, "The tap has to be kept clear."),
    (14, 4, "Jun’s tent is in the way."),
    (13, 8, "That would cut Jun off from the tap."),
    (13, 21, "There’s no way to the tap from that door. Try rotating the tent."),
  ] {
    aim_at(tab, column, row)
    expect tab.is_visible(reason) and tab.is_disabled("Pitch here")
  }
}

test "the queue moves up as campers are pitched or sent away" {
  set_time_limit(2m)
  tab = open_game()
  expect tab.texts(css(".queue li")) == ["Wren", "Nell", "Priya", "Rosa", "Sami"]
  tab.click("Pitch here")
  tab.click("No room? Send Wren away")
  expect tab.texts(css(".turn hgroup")) == ["Friday, arrival 3 of 6 Nell’s pyramid tent"]
  expect tab.texts(css(".queue li")) == ["Priya", "Rosa", "Sami"]
  expect field_name(tab) == "The field, with 1 tent"
}

test "a tent that would shelter a neighbor says so, and turns their badge green" {
  set_time_limit(2m)

  // Wren's ridge tent flaps on open grass, with a pull of 8 against a hold of 8.
  tab = open_game()
  helpers.send_away(tab, 1)
  pitch_at(tab, 15, 3)
  aim_at(tab, 18, 3)
  expect prospect(tab).last() == "Gain 2 stars"
  expect helpers.color_at(tab, 155, 27) == (0x17, 0x80, 0x3c)
}

test "the forecast's arrows point the way that the wind blows" {
  set_time_limit(2m)

  // An arrow that points down is turned to the west, the northwest and the north.
  tab = open_game()
  for day, degrees in [90, 135, 180] {
    style = tab.attribute(css(".forecast button:nth-child({day + 1}) .vane"), "style") else ""
    expect style.contains(" {degrees}deg")
  }
}
