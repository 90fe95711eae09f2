import test_tabs { css }
import ./helpers { open_game, send_away }
import ./rules/festival { Festival }
import ./rules/geometry { Point }
import ./rules/grid

with test_tabs

test "the rules list each anchor, and the game's keys wait while they're open" {
  set_time_limit(2m)
  tab = open_game()
  send_away(tab, 6)
  tab.click("Rules")
  expect tab.texts(css(".anchors li")) == [
    "Tree: strength 6, takes 4 ropes",
    "Peg in clay: strength 4, takes 3 ropes",
    "Peg in grass: strength 2, takes 2 ropes",
    "Peg in mud: strength 1, takes 1 rope",
    "A peg that tents share: strength +1",
  ]

  tab.press("n")
  tab.click("Back to the field")
  expect tab.is_visible("Friday evening")
}

test "the rules say how far Saturday's shelter reaches" {
  set_time_limit(2m)

  // The wind is from the southeast, and a spot ten cells up and ten across is 7 m away.
  windbreak = geometry.square(Point(155, 115), 5)
  expect Festival(1).days[1].wind.exposure([windbreak], grid.columns + 5) < 10
  tab = open_game()
  tab.click("Rules")
  expect tab.has_text(css(".rules"), " 7 m")
}
