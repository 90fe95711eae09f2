import test_tabs { css }
import ./helpers { open_saved, pitched }

with test_tabs

// A whole weekend on field 1, as it was saved before there was any gear.
const old_moves: List<Text> = [
  `{"pitch":{"column":5,"row":12,"turns":2}}`,
  `{"pitch":{"column":12,"row":13,"turns":3}}`,
  `{"pitch":{"column":12,"row":17,"turns":1}}`,
  `{"pitch":{"column":26,"row":11,"turns":0}}`,
  `{"pitch":{"column":29,"row":3,"turns":1}}`,
  `{"pitch":{"column":16,"row":19,"turns":3}}`,
  `"nightfall"`,
  `"morning"`,
  `{"pitch":{"column":21,"row":21,"turns":3}}`,
  `{"pitch":{"column":18,"row":8,"turns":0}}`,
  `{"pitch":{"column":10,"row":9,"turns":1}}`,
  `{"pitch":{"column":13,"row":5,"turns":3}}`,
  `{"pitch":{"column":3,"row":3,"turns":1}}`,
  `{"pitch":{"column":22,"row":14,"turns":1}}`,
  `"nightfall"`,
  `"morning"`,
  `{"pitch":{"column":16,"row":15,"turns":3}}`,
  `{"pitch":{"column":7,"row":18,"turns":0}}`,
  `{"pitch":{"column":30,"row":6,"turns":1}}`,
  `{"pitch":{"column":29,"row":19,"turns":0}}`,
  `{"pitch":{"column":5,"row":7,"turns":1}}`,
  `{"pitch":{"column":23,"row":5,"turns":3}}`,
  `"nightfall"`,
]

// The other tests' saves are written in the same way, whichever way round a tent is.
expect old_moves[..4] == [
  pitched(2.25, 5.75, turns: 2),
  pitched(6.25, 6.25, turns: 3),
  pitched(5.75, 8.75, turns: 1),
  pitched(13.25, 5.75),
]

test "a weekend that was saved before there was gear opens with the same stars" {
  set_time_limit(2m)
  tab = open_saved(old_moves)
  expect tab.texts(css(".forecast .earned")) == ["★ 29", "★ 45", "★ 55"]
  expect tab.texts(css("output")) == ["★ 129"]
}

test "one that was saved on Sunday morning opens with three of each piece" {
  set_time_limit(2m)
  tab = open_saved(old_moves[..16])
  expect tab.is_visible("Sunday, arrival 1 of 6") and tab.texts(css("output")) == ["★ 74"]
  expect ["Stake", "Board", "Windbreak"].all(kind => tab.is_enabled("{kind}: 3 left"))
}
