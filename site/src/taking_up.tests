// Taking up gear.
import test_tabs { BrowserTab, css, wait }
import ./helpers {
  click_at, color_at, field_name, in_hand, juns_pitch, juns_row, left, morning, nightfall,
  open_game, open_saved, placed, point_at, press_all, send_away, sent_away, touch_at,
}

with test_tabs

const forecasts = [
  "Friday: breeze from the east",
  "Saturday: gusts from the southeast",
  "Sunday: gale from the south",
]

fn holds(tab: BrowserTab) -> List<Text> { tab.texts(css("tbody td:nth-child(4)")) }
fn prospect(tab: BrowserTab) -> Text { tab.texts(css(".prospect p"))[0] }

fn juns_stars(tab: BrowserTab) -> List<Int> {
  var stars = List<Int>()
  for forecast in forecasts {
    tab.click(forecast)
    stars.push(juns_row(tab).split_text("★").list().size - 1)
  }

  stars
}

fn one_of_each() -> BrowserTab {
  open_saved([
    juns_pitch,
    placed("stake", 4.5, 2.5),
    placed("board", 7.0, 4.75),
    placed("windbreak", 7.0, 5.75),
  ])
}

test "by keys alone, one piece is taken up and the others stay" {
  set_time_limit(2m)
  tab = one_of_each()
  expect holds(tab) == ["18"]
  press_all(tab, ["t", "right", "right", "enter"])
  expect left(tab) == ["0 left", "1 left", "0 left"] and in_hand(tab) == "Wren’s ridge tent"
  expect holds(tab) == ["20"] and juns_stars(tab) == [5, 5, 5]
  press_all(tab, ["t", "down", "down", "enter"])
  expect left(tab) == ["0 left", "1 left", "1 left"]
  expect holds(tab) == ["22"] and juns_stars(tab) == [5, 3, 3]
}

test "each arrow goes round every piece, and Enter does nothing until one is chosen" {
  set_time_limit(2m)
  tab = one_of_each()
  for (arrow, order) in [
    ("right", ["storm stake", "board", "windbreak", "storm stake"]),
    ("down", ["storm stake", "board", "windbreak", "storm stake"]),
    ("left", ["storm stake", "windbreak", "board", "storm stake"]),
    ("up", ["storm stake", "windbreak", "board", "storm stake"]),
  ] {
    press_all(tab, ["t", "enter"])
    expect prospect(tab) == "Choose a piece on the field." and tab.is_disabled("Take it up")
    for label in order {
      tab.press(arrow)
      expect prospect(tab) == "Without this {label}:"
    }

    tab.press("escape")
  }

  expect holds(tab) == ["18"]
}

test "with no gear on the field, Take up is disabled and T does nothing" {
  set_time_limit(2m)
  tab = open_saved([juns_pitch])
  tab.press("t")
  expect tab.is_disabled("Take up") and in_hand(tab) == "Wren’s ridge tent"
  press_all(tab, ["s", "t"])
  expect in_hand(tab) == "A storm stake"
  click_at(tab, 4.5, 2.5)
  expect tab.is_enabled("Take up") and in_hand(tab) == "Wren’s ridge tent"
}

test "Take up puts back a held piece, and after canceling the tent is in hand as it was" {
  set_time_limit(2m)
  tab = open_saved([placed("stake", 1.5, 1.5)])
  point_at(tab, 6.75, 3.75)
  for way in ["escape", "t", "Cancel", "Take up"] {
    tab.press("b")
    tab.click("Take up")
    expect tab.attribute("Take up", "aria-pressed") == "true"
    expect tab.attribute("Board: 1 left", "aria-pressed") == "false"
    press_all(tab, ["left", "r"])
    if way is "escape" | "t" { tab.press(way) } else { tab.click(way) }
    expect in_hand(tab) == "Jun’s dome" and tab.has_text(css(".prospect"), "pull 8, hold 16")
    expect left(tab) == ["0 left", "1 left", "1 left"] and tab.is_focused(css("#field"))
  }

  press_all(tab, ["t", "right", "b"])
  expect in_hand(tab) == "A board" and tab.attribute("Take up", "aria-pressed") == "false"
}

test "a piece can be taken up with the gate shut, and nightfall cancels" {
  set_time_limit(3m)
  tab = open_saved([juns_pitch] + sent_away(5) + [nightfall, morning])
  for (east, south) in [(4.5, 2.5), (9.0, 3.5)] {
    tab.press("s")
    click_at(tab, east, south)
  }

  expect holds(tab) == ["25"]
  send_away(tab, 6)
  press_all(tab, ["t", "right"])
  tab.double_click("Take it up")
  expect holds(tab) == ["19"] and left(tab)[0] == "1 left" and in_hand(tab) == "The gate is shut"
  press_all(tab, ["t", "right"])
  if each(true, false) { tab.press("n") } else { tab.click("Leave it, and let night fall") }
  press_all(tab, ["t", "right", "enter"])
  expect holds(tab) == ["19"] and in_hand(tab) == "3 stars tonight" and tab.is_disabled("Take up")
  tab.click("Sleep until morning")
  expect left(tab)[0] == "2 left" and tab.is_visible("Sunday, arrival 1 of 6")
}

test "a double click on Take it up doesn't pitch the waiting tent" {
  set_time_limit(2m)
  tab = open_saved([placed("stake", 1.5, 1.5)])
  press_all(tab, ["t", "right"])
  tab.double_click("Take it up")
  expect field_name(tab) == "The field, with 0 tents" and tab.is_enabled("Pitch here")
}

test "when two tabs take up at once, each takes only the piece that it chose" {
  set_time_limit(2m)
  (first, second) = (one_of_each(), open_game())
  press_all(first, ["t", "right"])
  press_all(second, ["t", "right", "right"])
  for tab in [first, second] { tab.press("enter") }
  expect left(first) == ["1 left", "1 left", "0 left"]

  // Both choose the windbreak, which is the last piece.
  for tab in [first, second] { press_all(tab, ["t", "right"]) }
  first.press("enter")
  expect in_hand(second) == "Wren’s ridge tent" and left(second) == ["1 left", "1 left", "1 left"]
  first.click("Undo")
  expect in_hand(second) == "Wren’s ridge tent"
}

test "if Undo takes away the chosen piece, no other is chosen in its place" {
  set_time_limit(2m)
  tab = one_of_each()
  press_all(tab, ["t", "left", "left", "ctrl+z", "enter"])
  expect prospect(tab) == "Choose a piece on the field."
  expect left(tab) == ["0 left", "0 left", "1 left"]
}

test "a click takes up a stake and moves no tent, which is saved, and Undo puts it back" {
  set_time_limit(2m)
  tab = open_saved([juns_pitch, placed("stake", 9.0, 4.5)])
  press_all(tab, ["r", "r", "r"])
  click_at(tab, 10.0, 2.25)
  click_at(tab, 7.25, 6.75)
  expect holds(tab) == ["24", "17", "13"]
  tab.click("Take up")
  click_at(tab, 9.0, 4.5)
  for _ in 0..2 {
    expect holds(tab) == ["18", "14", "14"] and tab.texts(css("tbody td:nth-child(5)"))[0] == "1"
    expect left(tab)[0] == "1 left" and in_hand(tab).starts_with("Priya’s")
    expect field_name(tab) == "The field, with 3 tents"
    tab.reload()
  }

  tab.click("Undo")
  expect left(tab)[0] == "0 left" and holds(tab) == ["24", "17", "13"]
  expect color_at(tab, 8.9, 4.5) == (0x35, 0xd0, 0xff)
}

test "a piece that's pointed at stays chosen, and shows its stars in each forecast" {
  set_time_limit(2m)
  tab = open_saved([juns_pitch, placed("windbreak", 7.0, 5.75)])
  tab.click("Take up")
  point_at(tab, 7.0, 5.75)
  point_at(tab, 15.0, 1.0)
  for index, gain in ["Gain 2 stars", "No change", "Lose 5 stars"] {
    tab.click(forecasts[index])
    expect tab.texts(css(".gain")) == [gain]
  }

  tab.press("escape")
  expect left(tab)[2] == "0 left" and holds(tab) == ["14"] and in_hand(tab) == "Wren’s ridge tent"
}

test "the chosen piece is marked, and the field has the pegs, shelter and stars that it would leave" {
  set_time_limit(2m)
  tab = open_saved([juns_pitch, placed("windbreak", 7.0, 5.75)])
  tab.set_reduced_motion(true)
  tab.click(forecasts[2])
  tab.press("t")
  (stripe, peg, shelter) =
    (color_at(tab, 6.65, 5.75), color_at(tab, 8.0, 5.0), color_at(tab, 6.25, 5.1))
  expect stripe == (0x1f, 0x4f, 0xc4) and peg == (0xdf, 0xe5, 0xe8)
  point_at(tab, 7.0, 5.75)
  expect color_at(tab, 8.0, 5.0) != peg and color_at(tab, 6.25, 5.1).1 > shelter.1 + 15
  expect color_at(tab, 6.75, 3.35) == (0xc8, 0x27, 0x1b)

  // The stripe is faint, and there's a red line with white dashes round the edge.
  faint = color_at(tab, 6.65, 5.75)
  expect faint.0 > 90 and faint.2 > 140
  expect color_at(tab, 6.25, 5.45) == (0xc8, 0x27, 0x1b)
  expect [6.1, 6.15, 6.2, 6.25, 6.3].any(east => color_at(tab, east, 5.5) == (0xff, 0xff, 0xff))
}

test "a board is taken up and laid again, and three Undos go back through it all" {
  set_time_limit(2m)
  tab = open_saved([juns_pitch, placed("board", 7.0, 4.75)])
  expect holds(tab) == ["12"]
  tab.press("t")
  click_at(tab, 7.0, 4.75)
  expect juns_row(tab) == "Jun’s dome Snug 8 16 0 4.6 m ★★★★★"
  tab.press("b")
  click_at(tab, 8.0, 5.25)
  expect holds(tab) == ["14"] and juns_row(tab).contains("3.9 m") and left(tab)[1] == "0 left"
  for (hold, boards) in [("16", "1 left"), ("12", "0 left"), ("16", "1 left")] {
    tab.click("Undo")
    expect holds(tab) == [hold] and left(tab)[1] == boards
  }
}

test "a board's ground is free once it's taken up, but a double click pitches nothing there" {
  set_time_limit(2m)
  tab = open_saved([juns_pitch, placed("board", 5.5, 5.75)])
  press_all(tab, ["r", "r", "r"])
  click_at(tab, 5.5, 5.75)
  expect tab.is_visible("A board is in the way.")
  tab.press("t")
  point_at(tab, 5.5, 5.75)
  tab.double_click(css("#field"))
  expect left(tab)[1] == "1 left" and field_name(tab) == "The field, with 1 tent"
  wait(1s)
  click_at(tab, 5.5, 5.75)
  expect holds(tab) == ["17", "13"] and tab.texts(css("tbody .stars")) == ["★★★★☆", "★★★★★"]
}

test "a piece can be placed again at once, right where it was" {
  set_time_limit(2m)
  tab = open_saved([juns_pitch, placed("stake", 4.5, 2.5)])
  for (key, hold) in [("t", "16"), ("s", "22")] {
    tab.press(key)
    click_at(tab, 4.5, 2.5)
    expect holds(tab) == [hold]
  }
}

test "a click on a tent or on bare grass, or a right click, takes up nothing and pitches nothing" {
  set_time_limit(2m)
  tab = open_saved([juns_pitch, placed("stake", 4.5, 2.5)])
  tab.click("Take up")
  if each(false, true) {
    point_at(tab, 4.5, 2.5)
    tab.right_click(css("#field"))
    expect prospect(tab) == "Without this storm stake:"
  }

  for (east, south) in [(6.75, 3.5), (13.0, 5.5), (4.5, 3.25)] { click_at(tab, east, south) }
  expect left(tab)[0] == "0 left" and field_name(tab) == "The field, with 1 tent"
  expect in_hand(tab) == "Take up a piece"
}

test "on a phone, a finger near a stake chooses it, and only the button takes it up" {
  set_time_limit(2m)
  tab = open_saved([juns_pitch, placed("stake", 4.5, 2.5)])
  point_at(tab, 13.25, 5.75)
  before = tab.texts(css(".prospect"))
  tab.resize(each(320, 390), 800)
  expect not tab.overflows_horizontally(css("html"))

  // These are 4 m, 0.4 m and 1.1 m from the stake.
  for (east, south, is_near) in [(4.5, 6.5, false), (4.9, 2.5, true), (4.5, 3.6, true)] {
    if tab.is_visible("Cancel") { tab.tap("Cancel") }
    tab.tap("Take up")
    touch_at(tab, east, south)
    expect tab.is_enabled("Take it up") == is_near and left(tab)[0] == "0 left"
  }

  tab.tap("Cancel")
  expect tab.texts(css(".prospect")) == before
  tab.tap("Take up")
  touch_at(tab, 4.1, 2.5)
  tab.tap("Take it up")
  expect left(tab)[0] == "1 left" and holds(tab) == ["16"] and in_hand(tab) == "Wren’s ridge tent"
}

test "a click on the long grass beside a board takes up nothing, though a finger chooses it" {
  set_time_limit(2m)
  tab = open_saved([juns_pitch, placed("board", 11.0, 0.25)])
  tab.press("t")
  for south in [-0.5, 0.9] {
    click_at(tab, 11.0, south)
    expect left(tab)[1] == "0 left" and prospect(tab) == "Choose a piece on the field."
  }

  click_at(tab, 11.0, 0.25)
  expect left(tab)[1] == "1 left"
  press_all(tab, ["b", "r"])
  click_at(tab, 0.25, 5.0)
  tab.press("t")
  click_at(tab, -0.5, 5.0)
  expect left(tab)[1] == "0 left" and prospect(tab) == "Choose a piece on the field."
  touch_at(tab, -0.5, 5.0)
  expect prospect(tab) == "Without this board:"
}
