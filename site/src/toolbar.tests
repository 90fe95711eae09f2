import test_tabs { css, open_blank_tab }
import ./helpers {
  click_at, field_name, juns_pitch, morning, open_game, open_saved, placed, save_of, send_away,
  sent_away, taken_up,
}

with test_tabs

test "Undo takes back pitches and refusals one at a time, even after a reload" {
  set_time_limit(2m)
  tab = open_game()
  expect tab.is_disabled("Undo")
  click_at(tab, 6.75, 3.75)
  send_away(tab, 1)
  tab.reload()
  tab.click("Undo")
  expect tab.is_visible("Wren’s ridge tent") and field_name(tab) == "The field, with 1 tent"
  tab.click("Undo")
  expect tab.is_visible("Jun’s dome") and field_name(tab) == "The field, with 0 tents"
}

test "a night can't be undone" {
  set_time_limit(2m)
  tab = open_game()
  send_away(tab, 6)
  expect tab.is_enabled("Undo")
  tab.click("Let night fall")
  expect tab.is_disabled("Undo")
  tab.click("Sleep until morning")
  expect tab.is_disabled("Undo")
  tab.press_in(css("#field"), "ctrl+z")
  expect tab.is_visible("Saturday, arrival 1 of 6")
  expect tab.is_disabled("Friday: breeze from the east")
}

test "the camp is cleared only once a real field is chosen and started" {
  set_time_limit(2m)
  tab = open_game()
  click_at(tab, 6.75, 3.75)
  tab.click("Field 1")
  expect tab.is_visible("Starting again clears the camp that you’re pitching.")
  for mistake in ["", "0", "10000", "two"] {
    tab.type("Field number", mistake)
    expect tab.is_disabled("Start")
  }

  tab.click("Cancel")
  expect field_name(tab) == "The field, with 1 tent"
  tab.click("Field 1")
  tab.type("Field number", "42")
  tab.click("Start")
  expect tab.is_visible("Field 42") and field_name(tab) == "The field, with 0 tents"
}

test "two tabs play the same game" {
  set_time_limit(2m)
  (first, second) = (open_game(), open_game())
  first.click("Pitch here")
  expect second.is_visible("Wren’s ridge tent") and second.is_disabled("Pitch here")
  click_at(second, 13.25, 5.75)
  expect field_name(first) == "The field, with 2 tents"
  first.click("Undo")
  expect second.is_visible("Wren’s ridge tent") and field_name(second) == "The field, with 1 tent"
}

test "the game goes on when it can't be saved, and says so" {
  set_time_limit(2m)
  tab = open_game()
  tab.set_storage_full(true)
  tab.click("Pitch here")
  expect field_name(tab) == "The field, with 1 tent"
  expect tab.has_text(css("[role=alert]"), "couldn't be saved")
}

test "a damaged save starts a fresh game" {
  set_time_limit(2m)
  tab = open_blank_tab()
  tab.store(:local, "weekend", each("nonsense", save_of([morning])))
  tab.visit("/")
  tab.click("Pitch here")
  expect tab.texts(css(".turn h2")) == ["Wren’s ridge tent"]
}

test "saved gear is opened, and Undo takes it back in its turn" {
  set_time_limit(2m)
  tab = open_saved([juns_pitch, placed("stake", 4.5, 2.5)] + sent_away(1))
  for (camper, hold) in [
    ("Nell’s pyramid tent", 22),
    ("Wren’s ridge tent", 22),
    ("Wren’s ridge tent", 16),
  ] {
    expect tab.texts(css(".turn h2")) == [camper]
    expect tab.texts(css("tbody tr")) == ["Jun’s dome Snug 8 {hold} 0 4.6 m ★★★★★"]
    tab.click("Undo")
  }

  expect field_name(tab) == "The field, with 0 tents"
}

test "starting again warns of losing gear, even before any camper has come" {
  set_time_limit(2m)
  has_gear = each(false, true)
  tab = if has_gear { open_saved([placed("stake", 4.5, 2.5)]) } else { open_game() }
  tab.click("Field 1")
  expect tab.is_visible("Starting again clears the camp that you’re pitching.") == has_gear
}

test "a saved taking up is opened, and Undo puts the piece back in its turn" {
  set_time_limit(2m)
  stake = placed("stake", 4.5, 2.5)
  tab = open_saved([juns_pitch, stake, taken_up(0)] + sent_away(1))
  for (hold, left) in [(16, 1), (16, 1), (22, 0), (16, 1)] {
    expect tab.texts(css("tbody tr")) == ["Jun’s dome Snug 8 {hold} 0 4.6 m ★★★★★"]
    expect tab.is_visible("Stake: {left} left")
    tab.click("Undo")
  }
}
