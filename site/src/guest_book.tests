import test_tabs { css }
import ./helpers { click_at, open_game, point_at }

with test_tabs

test "the guest book lists the tents that are standing, and not the one being tried" {
  set_time_limit(2m)
  tab = open_game()
  expect tab.is_visible("Nobody has pitched a tent yet.")
  click_at(tab, 9.75, 2.25)
  point_at(tab, 5.25, 7.75)
  expect tab.texts(css("tbody tr")) == ["Jun’s dome Snug 8 16 0 3.0 m ★★★★★"]
  tab.click("Sunday: gale from the south")
  expect tab.is_visible("Guest book for Sunday night")
  expect tab.texts(css("tbody tr")) == ["Jun’s dome Blown flat 20 16 0 3.0 m ☆☆☆☆☆"]
}
