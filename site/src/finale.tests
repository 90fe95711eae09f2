import test_tabs { BrowserTab, css }
import ./helpers {
  color_at, field_name, morning, nightfall, open_game, open_saved, pitch_day, send_away, sent_away,
}

with test_tabs

fn stars_in_guest_book(tab: BrowserTab) -> Int {
  tab.texts(css("tbody .stars")).join("").replace("☆", "").char_count()
}

// Opens Sunday evening of a weekend in which everyone was sent away.
fn empty_sunday(field: Int = 1) -> BrowserTab {
  empty_day = sent_away(6) + [nightfall, morning]
  open_saved(empty_day + empty_day + sent_away(6), field: field)
}

test "a whole weekend's score is the sum of its reviews" {
  set_time_limit(6m)
  tab = open_game()
  var total = 0
  for day in 0..3 {
    if day > 0 { tab.click("Sleep until morning") }
    pitch_day(tab, day)
    tab.click("Let night fall")
    tonight = stars_in_guest_book(tab)
    total += tonight
    expect tab.is_visible("{tonight} stars tonight")
    expect tab.texts(css(".forecast .earned")).last() == "★ {tonight}"
    expect tab.texts(css("output")) == ["★ {total}"]
  }

  expect field_name(tab) == "The field, with 18 tents"
  expect tab.texts(css(".finale")) == ["129 of 180 stars in all A well-pegged weekend"]
  expect tab.is_visible("Your best on this field is 129. The next title takes 140.")
  tab.click("Try again")
  expect tab.is_visible("Jun’s dome") and tab.texts(css("output")) == ["★ 0"]
}

test "a worse weekend leaves the best score alone" {
  set_time_limit(2m)
  tab = empty_sunday()
  tab.store(:local, "bests", `{"stars_by_field":[[1,120],[2,150]]}`)
  tab.click("Let night fall")
  expect tab.is_visible("Your best on this field is 120. The next title takes 90.")
}

test "each field has its own best score, and the last field leads to the first" {
  set_time_limit(2m)
  tab = empty_sunday(field: 9999)
  tab.store(:local, "bests", `{"stars_by_field":[[1,120]]}`)
  tab.click("Let night fall")
  tab.reload()
  expect tab.is_visible("Your best on this field is 0. The next title takes 90.")
  expect tab.stored(:local, "bests") == `{"stars_by_field":[[1,120],[9999,0]]}`
  tab.click("Next field")
  expect tab.is_visible("Field 1")
}

test "an unfinished weekend sets no best score" {
  set_time_limit(2m)
  tab = open_game()
  send_away(tab, 6)
  tab.click("Let night fall")
  expect tab.is_visible("Friday night") and tab.stored(:local, "bests") is none
}

test "the next field has its own ground" {
  set_time_limit(2m)
  tab = empty_sunday()
  water = (0x55, 0xb1, 0xdd)
  grass = color_at(tab, 12.5, 5.5)
  expect grass.1 > grass.0
  tab.click("Let night fall")
  tab.click("Next field")
  expect tab.is_visible("Field 2")
  expect color_at(tab, 4.75, 6.9) == water
  mud = color_at(tab, 12.5, 5.5)
  expect mud.0 > mud.1
}
