// Saving, Undo and sharing a game between tabs.
import test_tabs { css, open_blank_tab }
import ./helpers {
  click_at, field_name, juns_pitch, morning, open_game, open_saved, pitched, placed, save_of,
  send_away, sent_away, taken_up,
}

with test_tabs

// A whole weekend on field 1, as it was saved before there was any gear.
const old_moves: List<Text> = [
  `{"pitch":{"column":5,"row":12,"turns":2}}`,
  `{"pitch":{"column":12,"row":13,"turns":3}}`,
  `{"pitch":{"column":12,"row":17,"turns":1}}`,
  `{"pitch":{"column":26,"row":11,"turns":0}}`,
  `{"pitch":{"column":29,"row":3,"turns":1}}`,
  `{"pitch":{"column":16,"row":19,"turns":3}}`,
  `"nightfall"`,
  `"morning"`,
  `{"pitch":{"column":21,"row":21,"turns":3}}`,
  `{"pitch":{"column":18,"row":8,"turns":0}}`,
  `{"pitch":{"column":10,"row":9,"turns":1}}`,
  `{"pitch":{"column":13,"row":5,"turns":3}}`,
  `{"pitch":{"column":3,"row":3,"turns":1}}`,
  `{"pitch":{"column":22,"row":14,"turns":1}}`,
  `"nightfall"`,
  `"morning"`,
  `{"pitch":{"column":16,"row":15,"turns":3}}`,
  `{"pitch":{"column":7,"row":18,"turns":0}}`,
  `{"pitch":{"column":30,"row":6,"turns":1}}`,
  `{"pitch":{"column":29,"row":19,"turns":0}}`,
  `{"pitch":{"column":5,"row":7,"turns":1}}`,
  `{"pitch":{"column":23,"row":5,"turns":3}}`,
  `"nightfall"`,
]

// The other tests' saves are written in the same way, whichever way round a tent is.
expect old_moves[..4] == [
  pitched(2.25, 5.75, turns: 2),
  pitched(6.25, 6.25, turns: 3),
  pitched(5.75, 8.75, turns: 1),
  pitched(13.25, 5.75),
]

test "a weekend that was saved before there was gear opens with the same stars" {
  set_time_limit(2m)
  tab = open_saved(old_moves)
  expect tab.texts(css(".forecast .earned")) == ["★ 29", "★ 45", "★ 55"]
  expect tab.texts(css("output")) == ["★ 129"]
}

test "one that was saved on Sunday morning opens with three of each piece" {
  set_time_limit(2m)
  tab = open_saved(old_moves[..16])
  expect tab.is_visible("Sunday, arrival 1 of 6") and tab.texts(css("output")) == ["★ 74"]
  expect ["Stake", "Board", "Windbreak"].all(kind => tab.is_enabled("{kind}: 3 left"))
}

test "Undo takes back pitches and refusals one at a time, even after a reload" {
  set_time_limit(2m)
  tab = open_game()
  expect tab.is_disabled("Undo")
  click_at(tab, 6.75, 3.75)
  send_away(tab, 1)
  tab.reload()
  tab.click("Undo")
  expect tab.is_visible("Wren’s ridge tent") and field_name(tab) == "The field, with 1 tent"
  tab.click("Undo")
  expect tab.is_visible("Jun’s dome") and field_name(tab) == "The field, with 0 tents"
}

test "a night can't be undone" {
  set_time_limit(2m)
  tab = open_game()
  send_away(tab, 6)
  expect tab.is_enabled("Undo")
  tab.click("Let night fall")
  expect tab.is_disabled("Undo")
  tab.click("Sleep until morning")
  expect tab.is_disabled("Undo")
  tab.press_in(css("#field"), "ctrl+z")
  expect tab.is_visible("Saturday, arrival 1 of 6")
  expect tab.is_disabled("Friday: breeze from the east")
}

test "two tabs play the same game" {
  set_time_limit(2m)
  (first, second) = (open_game(), open_game())
  first.click("Pitch here")
  expect second.is_visible("Wren’s ridge tent") and second.is_disabled("Pitch here")
  click_at(second, 13.25, 5.75)
  expect field_name(first) == "The field, with 2 tents"
  first.click("Undo")
  expect second.is_visible("Wren’s ridge tent") and field_name(second) == "The field, with 1 tent"
}

test "the game goes on when it can't be saved, and says so" {
  set_time_limit(2m)
  tab = open_game()
  tab.set_storage_full(true)
  tab.click("Pitch here")
  expect field_name(tab) == "The field, with 1 tent"
  expect tab.has_text(css("[role=alert]"), "couldn't be saved")
}

test "a damaged save starts a fresh game" {
  set_time_limit(2m)
  tab = open_blank_tab()
  tab.store(:local, "weekend", each("nonsense", save_of([morning])))
  tab.visit("/")
  tab.click("Pitch here")
  expect tab.texts(css(".turn h2")) == ["Wren’s ridge tent"]
}

test "saved gear is opened, and Undo takes it back in its turn" {
  set_time_limit(2m)
  tab = open_saved([juns_pitch, placed("stake", 4.5, 2.5)] + sent_away(1))
  for (camper, hold) in [
    ("Nell’s pyramid tent", 22),
    ("Wren’s ridge tent", 22),
    ("Wren’s ridge tent", 16),
  ] {
    expect tab.texts(css(".turn h2")) == [camper]
    expect tab.texts(css("tbody tr")) == ["Jun’s dome Snug 8 {hold} 0 4.6 m ★★★★★"]
    tab.click("Undo")
  }

  expect field_name(tab) == "The field, with 0 tents"
}

test "a saved taking up is opened, and Undo puts the piece back in its turn" {
  set_time_limit(2m)
  stake = placed("stake", 4.5, 2.5)
  tab = open_saved([juns_pitch, stake, taken_up(0)] + sent_away(1))
  for (hold, left) in [(16, 1), (16, 1), (22, 0), (16, 1)] {
    expect tab.texts(css("tbody tr")) == ["Jun’s dome Snug 8 {hold} 0 4.6 m ★★★★★"]
    expect tab.is_visible("Stake: {left} left")
    tab.click("Undo")
  }
}
