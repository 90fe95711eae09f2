import test_tabs { css }
import ./helpers { open_game, send_away }
import ./rules/geometry { Point }
import ./rules/grid { Heading }
import ./rules/wind { Wind }

with test_tabs

test "the rules list each anchor, and the game's keys wait while they're open" {
  set_time_limit(2m)
  tab = open_game()
  send_away(tab, 6)
  tab.click("Rules")
  expect tab.texts(css(".anchors li")) == [
    "Tree: strength 6, takes 4 ropes",
    "Storm stake: strength 5, takes 3 ropes",
    "Peg in clay: strength 4, takes 3 ropes",
    "Peg in grass: strength 2, takes 2 ropes",
    "Peg in mud: strength 1, takes 1 rope",
    "A peg that tents share: strength +1",
  ]

  tab.press("n")
  tab.click("Back to the field")
  expect tab.is_visible("Friday evening")
}

test "the key and the rules both explain each piece of gear, and a loose rope" {
  set_time_limit(2m)
  tab = open_game()
  for entry in [
    "Storm stake 5",
    "Board: keeps ropes off",
    "Windbreak: stops wind, ropes and walkers",
    "Loose rope: found no anchor, holds nothing",
  ] {
    expect tab.texts(css(".legend li")).has(entry)
  }

  tab.click("Rules")
  for words in [
    "A storm stake is", "A board keeps", "A windbreak keeps", "hangs loose", "Put it back",
  ] {
    expect tab.has_text(css(".rules"), words)
  }
}

test "the rules explain taking up gear, and list its key" {
  set_time_limit(2m)
  tab = open_game()
  tab.click("Rules")
  for words in ["press Take up or T", "Tents can’t be taken up.", "Choose a piece to take up"] {
    expect tab.has_text(css(".rules"), words)
  }
}

// How far it is from a solid to the furthest cell that it shelters, to the nearest meter.
fn meters_of_shelter(from: Heading) -> Text {
  center = Point(155, 115)
  var furthest = 0
  for cell in 0..grid.cell_count {
    exposure = Wind { from, force: :gale }.exposure([geometry.square(center, 4)], cell)
    if exposure < wind.full_exposure {
      furthest = max(furthest, geometry.distance_squared(center, grid.middle(cell)))
    }
  }

  (F64(furthest).sqrt() / 20.0).to_fixed(0)
}

test "the rules say how far shelter reaches, wherever the wind is from" {
  set_time_limit(2m)
  tab = open_game()
  tab.click("Rules")
  for from in Heading.all {
    words = if from.dx == 0 or from.dy == 0 { "behind any tent or tree" } else { "on a diagonal" }
    expect tab.has_text(css(".rules"), " {meters_of_shelter(from)} m {words}")
  }
}
