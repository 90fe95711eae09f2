import test_tabs { BrowserTab, css }
import ./helpers {
  click_at, color_at, field_name, in_hand, juns_pitch, juns_row, last_move_is, left, open_game,
  open_saved, pitched, placed, point_at, put_finger, send_away, slide_finger,
}

with test_tabs

test "a stake shows its gain, is placed and saved, and comes back with Undo" {
  set_time_limit(2m)
  tab = open_saved([juns_pitch])
  tab.click("Sunday: gale from the south")
  tab.click("Stake: 1 left")
  point_at(tab, 4.4, 2.4)
  expect tab.texts(css(".gain")) == ["Gain 3 stars"] and tab.is_visible("Wren is still next")
  expect tab.is_visible("The camp would earn 3 stars on Sunday night.")
  expect juns_row(tab) == "Jun’s dome Blown flat 20 16 0 4.6 m ☆☆☆☆☆"

  // The second click of a double click doesn't pitch Wren's tent.
  for _ in 0..2 { click_at(tab, 4.5, 2.5) }
  expect last_move_is(tab, placed("stake", 4.5, 2.5))
  for _ in 0..2 {
    tab.press("s")
    expect in_hand(tab) == "Wren’s ridge tent" and tab.is_disabled("Stake: 0 left")
    tab.click("Sunday: gale from the south")
    expect juns_row(tab) == "Jun’s dome Flapping 20 22 0 4.6 m ★★★☆☆"
    tab.reload()
  }

  tab.click("Undo")
  expect tab.is_enabled("Stake: 1 left") and juns_row(tab) == "Jun’s dome Snug 8 16 0 4.6 m ★★★★★"
}

test "a held windbreak shows its ropes, shelter, routes and stars in the chosen forecast" {
  set_time_limit(2m)
  tab = open_saved([juns_pitch])
  tab.set_reduced_motion(true)
  tab.click("Sunday: gale from the south")
  tab.click("Windbreak: 1 left")
  point_at(tab, 2.0, 1.0)
  open_grass = color_at(tab, 6.25, 5.1).1

  // The windbreak will move a peg to the first spot, and a dot of Jun's route to the second.
  spots = [(8.0, 5.0), (7.65, 5.2)]
  marks = [(0xdf, 0xe5, 0xe8), (0xff, 0xff, 0xff)]
  expect spots.all(((east, south)) => not marks.has(color_at(tab, east, south)))
  expect tab.texts(css(".gain")) == ["No change"]
  point_at(tab, 7.0, 5.75)
  expect color_at(tab, 6.25, 5.1).1 < open_grass - 15
  expect spots.map(((east, south)) => color_at(tab, east, south)) == marks
  expect tab.texts(css(".gain")) == ["Gain 5 stars"]
  expect color_at(tab, 6.75, 3.35) == (0x17, 0x80, 0x3c)
  tab.click("Friday: breeze from the east")
  expect tab.texts(css(".gain")) == ["Lose 2 stars"]
  expect color_at(tab, 6.75, 3.35) == (0xc8, 0x27, 0x1b)
}

test "a refusal says what's in the way or who is cut off, and spends nothing" {
  set_time_limit(2m)
  tab = open_saved([juns_pitch])
  for (key, spots) in [
    ("s", [(0.0, 2.5, "The fence is in the way."), (6.5, 2.5, "Jun’s tent is in the way.")]),
    (
      "w",
      [(7.0, 4.75, "That would cut Jun off from the tap."), (4.0, 2.0, "A tree is in the way.")],
    ),
    ("s", [(16.0, 2.5, "The fence is in the way."), (9.0, 5.0, "The tap has to be kept clear.")]),
  ] {
    tab.press(key)
    for (east, south, reason) in spots {
      click_at(tab, east, south)
      expect tab.is_visible(reason) and tab.is_disabled("Place here")
    }
  }

  expect left(tab) == ["1 left", "1 left", "1 left"]
  click_at(tab, 4.5, 2.5)
  tab.press("b")
  for (east, south, reason) in [
    (8.5, 5.25, "The tap has to be kept clear."),
    (3.5, 2.75, "A storm stake is in the way."),
  ] {
    click_at(tab, east, south)
    expect tab.is_visible(reason)
  }

  click_at(tab, 8.0, 5.25)
  expect last_move_is(tab, placed("board", 8.0, 5.25))
  point_at(tab, 7.5, 6.0)
  expect tab.is_visible("A board is in the way.") and left(tab) == ["0 left", "0 left", "1 left"]
}

test "a board can be picked, moved, turned and laid by keyboard, with the gate shut" {
  set_time_limit(2m)
  tab = open_saved([juns_pitch, pitched(5.75, 5.75, turns: 3)])
  send_away(tab, 4)
  expect juns_row(tab).ends_with("★★★★☆")
  for key in ["b", "r", "right", "right", "right", "left", "down", "down", "down"] {
    tab.press(key)
  }

  expect tab.texts(css(".gain")) == ["Gain 1 star"]
  tab.press("enter")
  expect last_move_is(tab, placed("board", 7.75, 5.5, is_turned: true))
  expect juns_row(tab) == "Jun’s dome Snug 8 17 0 5.4 m ★★★★★"
    and in_hand(tab) == "The gate is shut"
}

test "Escape or a button puts a piece back, and the tent is in hand as it was" {
  set_time_limit(2m)
  tab = open_game()
  point_at(tab, 6.75, 3.75)
  for way in ["escape", "Put back", "Board: 1 left"] {
    tab.click("Board: 1 left")
    tab.press("r")
    expect in_hand(tab) == "A board" and tab.attribute("Board: 1 left", "aria-pressed") == "true"
    if way == "escape" { tab.press(way) } else { tab.click(way) }
    expect in_hand(tab) == "Jun’s dome" and tab.has_text(css(".prospect"), "pull 8,")
    expect tab.is_focused(css("#field"))
  }
}

test "nightfall puts a piece back, and tomorrow's gear leaves tonight's stars alone" {
  set_time_limit(3m)
  tab = open_saved([juns_pitch])
  send_away(tab, 5)
  tab.press("b")
  point_at(tab, 7.0, 4.75)
  if each(true, false) { tab.press("n") } else { tab.click("Let night fall without it") }
  tab.press("s")
  click_at(tab, 4.5, 2.5)
  expect in_hand(tab) == "5 stars tonight" and tab.is_disabled("Stake: 1 left")
  tab.press("n")
  expect left(tab) == ["2 left", "2 left", "2 left"] and tab.is_visible("Saturday, arrival 1 of 6")
  tab.press("b")
  click_at(tab, 7.0, 4.75)
  expect juns_row(tab) == "Jun’s dome Flapping 12 12 0 3.9 m ★★★☆☆"
  expect tab.texts(css(".forecast .earned")) == ["★ 5"]
  tab.reload()
  expect tab.texts(css(".forecast .earned")) == ["★ 5"]
  send_away(tab, 6)
  tab.click("Stake: 2 left")
  click_at(tab, 4.5, 2.5)
  expect left(tab) == ["1 left", "1 left", "2 left"] and in_hand(tab) == "The gate is shut"
}

test "on a phone, a finger aims a piece and the button places it, without bringing the night" {
  set_time_limit(2m)
  tab = open_saved([juns_pitch])
  send_away(tab, 5)
  tab.resize(390, 800)
  tab.tap("Windbreak: 1 left")
  expect not tab.overflows_horizontally(css("html"))
  put_finger(tab, 12.5, 3.0)
  slide_finger(tab, 7.0, 5.75)
  tab.finger_up()
  expect in_hand(tab) == "A windbreak"
  tab.double_click("Place here")
  expect last_move_is(tab, placed("windbreak", 7.0, 5.75))
}

test "two tabs can't both spend the last stake" {
  set_time_limit(2m)
  (first, second) = (open_game(), open_game())
  for tab in [first, second] { tab.click("Stake: 1 left") }
  first.click("Place here")
  expect in_hand(second) == "Jun’s dome" and second.is_disabled("Stake: 0 left")
  first.click("Undo")
  expect in_hand(second) == "Jun’s dome" and second.is_enabled("Stake: 1 left")
}

test "a new weekend starts with a tent in hand" {
  set_time_limit(2m)
  tab = open_game()
  tab.press("w")
  tab.click("Field 1")
  tab.click("Start")
  expect in_hand(tab) == "Jun’s dome" and field_name(tab) == "The field, with 0 tents"
}
