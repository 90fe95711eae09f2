import test_tabs { BrowserTab, css, wait }
import ./helpers {
  click_at, field_name, in_hand, juns_pitch, left, open_game, open_saved, placed, point_at,
  to_pixels,
}

with test_tabs

// Clicks wherever the mouse is.
fn click_twice(tab: BrowserTab, gap: Duration) {
  for pause in [gap, 0ms] {
    tab.pointer_down()
    tab.pointer_up()
    wait(pause)
  }
}

// Moves the mouse to a point of the field while a dialog's backdrop covers it.
fn point_behind_dialog(tab: BrowserTab, east: F64, south: F64) {
  (field, dialog) = (tab.bounding_box(css("#field")), tab.bounding_box(css("dialog")))
  (x, y) = to_pixels(tab, east, south)
  tab.point_at(css("dialog"), field.x + x - dialog.x, field.y + y - dialog.y)
}

test "a double click on Start or Cancel pitches nothing, and a later click does" {
  set_time_limit(2m)
  (tab, gap) = (open_game(), each(50ms, 150ms, 300ms))
  for (opener, closer) in [("Field 1", "Start"), ("Field 3", "Cancel")] {
    tab.click(opener)
    tab.type("Field number", "3")
    tab.hover(closer)
    click_twice(tab, gap)
    expect field_name(tab) == "The field, with 0 tents" and tab.is_disabled("Undo")
    expect tab.texts(css(".turn hgroup")) == ["Friday, arrival 1 of 6 Sami’s ridge tent"]
  }

  wait(1s)
  click_at(tab, 14.25, 8.0)
  expect field_name(tab) == "The field, with 1 tent"
}

test "a double click that closes the Rules pitches and places nothing" {
  set_time_limit(2m)
  tab = open_game()
  for held in ["Jun’s dome", "A storm stake"] {
    tab.click("Rules")
    point_behind_dialog(tab, 2.25, 6.25)
    click_twice(tab, 150ms)
    expect tab.count(css("dialog")) == 0 and in_hand(tab) == held
    tab.click("Rules")
    tab.double_click("Back to the field")
    expect in_hand(tab) == held and left(tab)[0] == "1 left"
    tab.click("Stake: 1 left")
  }
}

// A point of the window, in pixels.
type Spot = (F64, F64)

// Clicks or taps a spot, whether or not a dialog's backdrop covers it.
fn press(tab: BrowserTab, spot: Spot, is_finger: Bool) {
  target = css(if tab.count(css("dialog")) > 0 { "dialog" } else { "main" })
  box = tab.bounding_box(target)
  if is_finger {
    tab.finger_down(target, spot.0 - box.x, spot.1 - box.y)
    tab.finger_up()
  } else {
    tab.point_at(target, spot.0 - box.x, spot.1 - box.y)
    tab.pointer_down()
    tab.pointer_up()
  }
}

fn middle_of(tab: BrowserTab, target: Str) -> Spot {
  box = tab.bounding_box(target)
  (box.x + box.width / 2.0, box.y + box.height / 2.0)
}

fn on_field(tab: BrowserTab, east: F64, south: F64) -> Spot {
  (field, (x, y)) = (tab.bounding_box(css("#field")), to_pixels(tab, east, south))
  (field.x + x, field.y + y)
}

fn saved(tab: BrowserTab) -> Text? { tab.stored(:local, "weekend") }

// Closes a dialog by pressing a spot three times, and returns whether the game was left as it was.
// The hand wanders by a few pixels in between, and a finger by more.
fn closes_harmlessly(tab: BrowserTab, opener: Str, spot: Spot, is_finger: Bool) -> Bool {
  before = saved(tab)
  tab.click(opener)
  for drift in [0.0, if is_finger { 25.0 } else { 6.0 }, 0.0] {
    wait(400ms)
    press(tab, (spot.0 + drift, spot.1), is_finger)
  }

  tab.count(css("dialog")) == 0 and saved(tab) == before
}

test "no move is made by closing a dialog over what would make it, until a separate press" {
  set_time_limit(4m)
  (opener, is_finger) = each(("Rules", false), ("Field 1", false), ("Field 1", true))
  tab = open_saved([juns_pitch, placed("board", 2.0, 6.25)])

  // Each has the keys that get a move ready, and the button or the spot that then makes it.
  for (keys, button, east, south) in [
    ("s", "Place here", 2.0, 2.0),
    ("t left left", "Take it up", 2.0, 2.0),
    ("", "Pitch here", 2.25, 3.75),
    ("", "No room? Send Nell away", 2.0, 2.0),
    ("", "Undo", 2.0, 2.0),
    ("w", "", 1.5, 0.75),
    ("t", "", 2.0, 6.25),
    ("", "", 2.25, 6.25),
  ].filter(it => it.1 != "" or not is_finger) {
    point_at(tab, east, south)
    for key in keys.words() { tab.press_in(css("#field"), key) }
    spot = if button == "" { on_field(tab, east, south) } else { middle_of(tab, button) }
    before = saved(tab)
    expect closes_harmlessly(tab, opener, spot, is_finger)
    wait(600ms)
    press(tab, spot, is_finger)
    expect saved(tab) != before
    wait(600ms)
  }
}

test "once a dialog is closed, a click elsewhere or a key works at once" {
  set_time_limit(2m)
  tab = open_game()
  tab.click("Rules")
  point_behind_dialog(tab, 2.25, 6.25)
  click_twice(tab, 50ms)
  if each(true, false) { click_at(tab, 2.25, 5.75) } else { tab.press_in("Pitch here", "enter") }
  expect field_name(tab) == "The field, with 1 tent"
}

test "once a piece is taken up, a click elsewhere pitches at once" {
  set_time_limit(2m)
  tab = open_saved([juns_pitch, placed("board", 7.0, 4.75)])
  tab.press("t")
  click_at(tab, 7.0, 4.75)
  wait(100ms)
  click_at(tab, 13.25, 5.75)
  expect left(tab)[1] == "1 left" and field_name(tab) == "The field, with 2 tents"
  expect tab.texts(css("tbody tr"))[1].starts_with("Wren’s")
  expect tab.texts(css("tbody tr"))[1].contains(" 12 0 5.2 m")
}
