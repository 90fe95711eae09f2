// Taking up gear.
import test_tabs { BrowserTab, css }
import ./helpers {
  click_at, field_name, in_hand, juns_pitch, juns_row, left, open_game, open_saved, placed,
  send_away,
}

with test_tabs

const forecasts = [
  "Friday: breeze from the east",
  "Saturday: gusts from the southeast",
  "Sunday: gale from the south",
]

fn holds(tab: BrowserTab) -> List<Text> { tab.texts(css("tbody td:nth-child(4)")) }
fn prospect(tab: BrowserTab) -> Text { tab.texts(css(".prospect p"))[0] }

fn press_all(tab: BrowserTab, keys: [Str]) {
  for key in keys { tab.press(key) }
}

fn juns_stars(tab: BrowserTab) -> List<Int> {
  var stars = List<Int>()
  for forecast in forecasts {
    tab.click(forecast)
    stars.push(juns_row(tab).split_text("★").list().size - 1)
  }

  stars
}

fn one_of_each() -> BrowserTab {
  open_saved([
    juns_pitch,
    placed("stake", 9, 5),
    placed("board", 12, 9),
    placed("windbreak", 12, 11),
  ])
}

test "by keys alone, one piece is taken up and the others stay" {
  set_time_limit(2m)
  tab = one_of_each()
  expect holds(tab) == ["18"]
  press_all(tab, ["t", "right", "right", "enter"])
  expect left(tab) == ["0 left", "1 left", "0 left"] and in_hand(tab) == "Wren’s ridge tent"
  expect holds(tab) == ["20"] and juns_stars(tab) == [5, 5, 5]
  press_all(tab, ["t", "down", "down", "enter"])
  expect left(tab) == ["0 left", "1 left", "1 left"]
  expect holds(tab) == ["22"] and juns_stars(tab) == [5, 3, 3]
}

test "each arrow goes round every piece, and Enter does nothing until one is chosen" {
  set_time_limit(2m)
  tab = one_of_each()
  for (arrow, order) in [
    ("right", ["storm stake", "board", "windbreak", "storm stake"]),
    ("down", ["storm stake", "board", "windbreak", "storm stake"]),
    ("left", ["storm stake", "windbreak", "board", "storm stake"]),
    ("up", ["storm stake", "windbreak", "board", "storm stake"]),
  ] {
    press_all(tab, ["t", "enter"])
    expect prospect(tab) == "Choose a piece on the field." and tab.is_disabled("Take it up")
    for label in order {
      tab.press(arrow)
      expect prospect(tab) == "Without this {label}:"
    }

    tab.press("escape")
  }

  expect holds(tab) == ["18"]
}

test "with no gear on the field, Take up is disabled and T does nothing" {
  set_time_limit(2m)
  tab = open_saved([juns_pitch])
  tab.press("t")
  expect tab.is_disabled("Take up") and in_hand(tab) == "Wren’s ridge tent"
  press_all(tab, ["s", "t"])
  expect in_hand(tab) == "A storm stake"
  click_at(tab, 4.5, 2.5)
  expect tab.is_enabled("Take up") and in_hand(tab) == "Wren’s ridge tent"
}

test "Take up puts back a held piece, and after canceling the tent is in hand as it was" {
  set_time_limit(2m)
  tab = open_saved([placed("stake", 3, 3)])
  helpers.aim_at(tab, 13, 7)
  for way in ["escape", "t", "Cancel", "Take up"] {
    tab.press("b")
    tab.click("Take up")
    expect tab.attribute("Take up", "aria-pressed") == "true"
    expect tab.attribute("Board: 1 left", "aria-pressed") == "false"
    press_all(tab, ["left", "r"])
    if way is "escape" | "t" { tab.press(way) } else { tab.click(way) }
    expect in_hand(tab) == "Jun’s dome" and tab.has_text(css(".prospect"), "pull 8, hold 16")
    expect left(tab) == ["0 left", "1 left", "1 left"] and tab.is_focused(css("#field"))
  }

  press_all(tab, ["t", "right", "b"])
  expect in_hand(tab) == "A board" and tab.attribute("Take up", "aria-pressed") == "false"
}

test "a piece can be taken up with the gate shut, and nightfall cancels" {
  set_time_limit(3m)
  tab = open_saved([juns_pitch] + List.filled(5, `"turn_away"`) + [`"nightfall"`, `"morning"`])
  for (east, south) in [(4.5, 2.5), (9.0, 3.5)] {
    tab.press("s")
    click_at(tab, east, south)
  }

  expect holds(tab) == ["25"]
  send_away(tab, 6)
  press_all(tab, ["t", "right"])
  tab.double_click("Take it up")
  expect holds(tab) == ["19"] and left(tab)[0] == "1 left" and in_hand(tab) == "The gate is shut"
  press_all(tab, ["t", "right"])
  if each(true, false) { tab.press("n") } else { tab.click("Leave it, and let night fall") }
  press_all(tab, ["t", "right", "enter"])
  expect holds(tab) == ["19"] and in_hand(tab) == "3 stars tonight" and tab.is_disabled("Take up")
  tab.click("Sleep until morning")
  expect left(tab)[0] == "2 left" and tab.is_visible("Sunday, arrival 1 of 6")
}

test "a double click on Take it up doesn't pitch the waiting tent" {
  set_time_limit(2m)
  tab = open_saved([placed("stake", 3, 3)])
  press_all(tab, ["t", "right"])
  tab.double_click("Take it up")
  expect field_name(tab) == "The field, with 0 tents" and tab.is_enabled("Pitch here")
}

test "when two tabs take up at once, each takes only the piece that it chose" {
  set_time_limit(2m)
  (first, second) = (one_of_each(), open_game())
  press_all(first, ["t", "right"])
  press_all(second, ["t", "right", "right"])
  for tab in [first, second] { tab.press("enter") }
  expect left(first) == ["1 left", "1 left", "0 left"]

  // Both choose the windbreak, which is the last piece.
  for tab in [first, second] { press_all(tab, ["t", "right"]) }
  first.press("enter")
  expect in_hand(second) == "Wren’s ridge tent" and left(second) == ["1 left", "1 left", "1 left"]
  first.click("Undo")
  expect in_hand(second) == "Wren’s ridge tent"
}

test "if Undo takes away the chosen piece, no other is chosen in its place" {
  set_time_limit(2m)
  tab = one_of_each()
  press_all(tab, ["t", "left", "left", "ctrl+z", "enter"])
  expect prospect(tab) == "Choose a piece on the field."
  expect left(tab) == ["0 left", "0 left", "1 left"]
}
