import test_tabs { css }
import ./helpers {
  click_at, color_at, juns_pitch, open_game, open_saved, placed, point_at, send_away,
}

with test_tabs

test "the tap is drawn where the field has it" {
  set_time_limit(2m)
  expect color_at(open_game(), 9.75, 5.9) == (0x55, 0xb1, 0xdd)
}

test "a peg turns gold once a neighbor shares it" {
  set_time_limit(2m)
  tab = open_game()
  click_at(tab, 2.25, 5.75)
  expect color_at(tab, 4.5, 7.0) == (0xdf, 0xe5, 0xe8)
  click_at(tab, 6.25, 6.25)
  expect color_at(tab, 4.5, 7.0) == (0xff, 0xc9, 0x33)
}

test "a red mark shows where a camper steps over a rope" {
  set_time_limit(2m)

  // The ropes on both sides of Priya's door run to the tree at (13.0, 9.0).
  tab = open_game()
  send_away(tab, 3)
  point_at(tab, 13.25, 5.75)
  expect color_at(tab, 12.6, 7.8) == (0xff, 0x4a, 0x3d)
}

test "shelter is shaded on the side away from the wind" {
  set_time_limit(2m)
  tab = open_game()
  point_at(tab, 4.25, 7.75)
  (west, east) = (color_at(tab, 11.75, 5.75).1, color_at(tab, 14.75, 5.75).1)
  point_at(tab, 13.25, 5.75)
  expect color_at(tab, 11.75, 5.75).1 < west - 15
  expect color_at(tab, 14.75, 5.75).1 == east
}

test "a rope is drawn from its corner to its peg" {
  set_time_limit(2m)

  // The dome's west corner is at (1.0, 5.5), and its east rope runs from (3.5, 5.5) into the clay.
  tab = open_game()
  click_at(tab, 2.25, 5.75)

  // Only on a dense screen is a rope wide enough to fill a whole pixel.
  tab.resize(1280, 800, pixel_ratio: 2.0)
  is_white = [0.75, 3.75, 4.25, 5.75].map(east => color_at(tab, east, 5.5) == (0xff, 0xfa, 0xea))
  expect is_white == [true, true, true, false]
}

test "the wind is still only for someone who has asked for less motion" {
  set_time_limit(2m)
  is_reduced = each(false, true)
  tab = open_game()
  tab.set_reduced_motion(is_reduced)
  point_at(tab, 9.75, 2.25)

  // These are on the dashes that march round the held tent, which repeat every second.
  before = [9.25, 9.8, 10.35].map(east => color_at(tab, east, 1.0))
  test_tabs.wait(500ms)
  after = [9.25, 9.8, 10.35].map(east => color_at(tab, east, 1.0))
  expect (after == before) == is_reduced
}

// Jun's dome, with a stake by the tree, a board at its door and a windbreak off to the east.
fn camp_with_gear() -> test_tabs.BrowserTab {
  open_saved([
    juns_pitch,
    placed("stake", 4.5, 2.5),
    placed("board", 7.0, 4.75),
    placed("windbreak", 13.0, 6.25),
  ])
}

test "each piece is drawn where it is, and stands out at night and on a phone" {
  set_time_limit(2m)
  tab = camp_with_gear()
  if each(false, true) { tab.resize(390, 800, pixel_ratio: 2.0) }
  stake_color = (0x35, 0xd0, 0xff)
  expect color_at(tab, 4.4, 2.5) == stake_color
  expect color_at(tab, 7.6, 4.75) == (0xe8, 0xae, 0x6b)
  expect [12.65, 12.85].map(east => color_at(tab, east, 6.25))
    == [(0x1f, 0x4f, 0xc4), (0xfd, 0xfb, 0xf2)]

  send_away(tab, 5)
  tab.click("Let night fall")
  test_tabs.wait(2s)
  expect color_at(tab, 12.85, 7.25).0 < 40
  expect color_at(tab, 4.4, 2.5) == stake_color
  expect color_at(tab, 7.6, 4.75).0 > 140 and color_at(tab, 12.85, 6.25).0 > 140
}

test "a loose rope lies on its own tent, and not on the board beside it" {
  set_time_limit(2m)

  // The rope from (7.5, 4.5) is loose, and its squiggle is 25 cm long.
  tab = camp_with_gear()
  tab.resize(1280, 800, pixel_ratio: 2.0)
  expect color_at(tab, 7.35, 4.3).2 > 200
  expect color_at(tab, 7.65, 4.7) == (0xe8, 0xae, 0x6b)
}
