import test_tabs { css }
import ./helpers { in_hand, open_game, send_away }

with test_tabs

test "the first pitch and night go as README.md says" {
  set_time_limit(2m)
  tab = open_game()
  expect in_hand(tab) == "Jun’s dome"
  expect tab.texts(css(".prospect dd"))[..3] == ["★★★★★", "Snug pull 8, hold 16", "No ropes 4.6 m"]
  tab.press("enter")
  for _ in 0..6 { tab.press("right") }
  for _ in 0..3 { tab.press("up") }
  expect in_hand(tab) == "Wren’s ridge tent"
  expect tab.texts(css(".prospect dd"))[..2] == ["★★★☆☆", "Flapping pull 8, hold 11"]
  tab.press("enter")
  send_away(tab, 4)
  tab.click("Let night fall")
  expect tab.is_visible("8 stars tonight") and tab.texts(css("figcaption")) == ["Wren ★★★☆☆"]
  expect tab.has_text(css("blockquote"), "The canvas slapped me all night.")
  tab.click("Sleep until morning")
  expect tab.is_visible("Saturday, arrival 1 of 6")
}

test "the page stands up to random use" {
  set_time_limit(5m)
  tab = open_game()
  tab.resize(390, 800)
  tab.run_random_steps(30)
}
