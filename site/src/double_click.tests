import test_tabs { BrowserTab, css, wait }
import ./helpers { click_at, field_name, in_hand, left, open_game }

with test_tabs

// Clicks wherever the mouse is.
fn click_twice(tab: BrowserTab, gap: Duration) {
  for pause in [gap, 0ms] {
    tab.pointer_down()
    tab.pointer_up()
    wait(pause)
  }
}

// Moves the mouse to a point of the field, in meters, while a dialog's backdrop covers it.
fn point_behind_dialog(tab: BrowserTab, east: F64, south: F64) {
  (field, dialog) = (tab.bounding_box(css("#field")), tab.bounding_box(css("dialog")))
  (x, y) = helpers.meters_to_pixels(tab, east, south)
  tab.point_at(css("dialog"), field.x + x - dialog.x, field.y + y - dialog.y)
}

test "a double click on Start or Cancel pitches nothing, and a later click does" {
  set_time_limit(2m)
  (tab, gap) = (open_game(), each(50ms, 150ms, 300ms))
  for (opener, closer) in [("Field 1", "Start"), ("Field 3", "Cancel")] {
    tab.click(opener)
    tab.type("Field number", "3")
    tab.hover(closer)
    click_twice(tab, gap)
    expect field_name(tab) == "The field, with 0 tents" and tab.is_disabled("Undo")
    expect tab.texts(css(".turn hgroup")) == ["Friday, arrival 1 of 6 Sami’s ridge tent"]
  }

  wait(1s)
  click_at(tab, 14.25, 8.0)
  expect field_name(tab) == "The field, with 1 tent"
}

test "a double click that closes the Rules pitches and places nothing" {
  set_time_limit(2m)
  tab = open_game()
  for held in ["Jun’s dome", "A storm stake"] {
    tab.click("Rules")
    point_behind_dialog(tab, 2.25, 6.25)
    click_twice(tab, 150ms)
    expect tab.count(css("dialog")) == 0 and in_hand(tab) == held
    tab.click("Rules")
    tab.double_click("Back to the field")
    expect in_hand(tab) == held and left(tab)[0] == "1 left"
    tab.click("Stake: 1 left")
  }
}
