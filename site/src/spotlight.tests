// Singling out a camper, with nothing in hand.
import test_tabs { BrowserTab, css }
import ./helpers {
  click_at, juns_pitch, nightfall, open_game, open_phone, open_saved, pitch_day, pitched, placed,
  point_at, send_away, sent_away, touch_at,
}

with test_tabs

test "with no tent to pitch, each arrow goes round every camper, a press for each" {
  set_time_limit(4m)
  tab = open_game()
  pitch_day(tab, 0)
  tab.press("n")
  for arrow in ["up", "down", "left", "right"] {
    var heard = List<Text>()
    for _ in 0..6 {
      tab.press(arrow)
      heard += tab.texts(css("figcaption")).map(caption => caption.cut(' ').0)
    }

    expect heard.sorted() == ["Jun", "Nell", "Priya", "Rosa", "Sami", "Wren"]
  }
}

test "the arrows do no harm on a night with no tents" {
  set_time_limit(2m)
  tab = open_game()
  send_away(tab, 6)
  tab.press("n")
  tab.press_in(css("#field"), "left")
  expect tab.is_visible("Friday night")
}

fn speaker(tab: BrowserTab) -> Text { tab.texts(css("figcaption"))[0].cut(' ').0 }

// Jun and Wren will both give 3 stars, so Jun counts as the least happy. The aim is left on Wren.
fn two_tents_on_a_phone() -> BrowserTab {
  tab = open_phone(390, 844)
  for (east, south) in [(15.5, 0.5), (9.75, 2.25)] {
    touch_at(tab, east, south)
    tab.tap("Pitch here")
  }

  tab
}

test "a touch on the last tent, right where it was aimed, singles out its camper" {
  set_time_limit(2m)
  tab = two_tents_on_a_phone()
  send_away(tab, 4)
  tab.tap("Let night fall")
  expect tab.texts(css("figcaption")) == ["Jun ★★★☆☆"]
  touch_at(tab, 9.75, 2.25)
  expect tab.texts(css("figcaption")) == ["Wren ★★★☆☆"]
  touch_at(tab, 14.75, 1.0)
  expect speaker(tab) == "Jun"
}

// What the player did on Wren's tent before nightfall.
type History = pitched_it | aimed_a_tent | aimed_a_piece | touched_it_last_night

test "the least happy camper speaks until a tent is touched, clicked or pointed at, whatever came before" {
  set_time_limit(4m)
  history = History.all[each(0..History.all.size)]
  tab = two_tents_on_a_phone()
  if history == :aimed_a_piece { tab.tap("Board: 1 left") }
  if history is :aimed_a_tent | :aimed_a_piece {
    for south in [5.0, 2.25] { touch_at(tab, 9.75, south) }
  }

  if history == :aimed_a_piece { tab.tap("Put back") }
  send_away(tab, 4)
  tab.press("n")
  if history == :touched_it_last_night {
    for south in [5.0, 2.25] { touch_at(tab, 9.75, south) }
    tab.press("n")
    send_away(tab, 6)
    tab.press("n")
  }

  expect speaker(tab) == "Jun"
  match each("touch", "click", "point") {
    "touch" => touch_at(tab, 9.75, 2.25)
    "click" => click_at(tab, 9.75, 2.25)
    else => point_at(tab, 9.75, 2.25)
  }

  expect speaker(tab) == "Wren"
}

test "a mouse that stays where it pitched the last tent singles out nobody until it's clicked" {
  set_time_limit(2m)
  tab = open_game()
  send_away(tab, 4)
  for (east, south) in [(14.25, 1.25), (6.75, 3.5)] { click_at(tab, east, south) }
  point_at(tab, 6.8, 3.6)
  tab.press("n")
  expect speaker(tab) == "Rosa"
  click_at(tab, 6.8, 3.6)
  expect speaker(tab) == "Sami"
}

test "a press singles out a camper just where their tent is, even beside a slanting wall" {
  set_time_limit(4m)
  tab = open_saved(
    [juns_pitch, pitched(9.75, 2.25), placed("stake", 4.5, 2.5)] + sent_away(4) + [nightfall]
  )
  is_finger = each(true, false)

  // Wren is the least happy. Jun's dome reaches 1 m north and south of (6.75, 3.5), and its sides
  // slant in from 1.25 m to 0.75 m. The first spot is where the aim starts out.
  expect speaker(tab) == "Wren"
  for south in [0.0, -0.4, 0.4, -0.9, 0.9] {
    wall = 1.25 - south.abs() / 2.0
    for east in [0.0, wall + 0.1, wall - 0.1, -wall - 0.1, -wall + 0.1] {
      (x, y) = (6.75 + east, 3.5 + south)
      if is_finger { touch_at(tab, x, y) } else { click_at(tab, x, y) }
      expect speaker(tab) == (if east.abs() < wall { "Jun" } else { "Wren" })
    }
  }
}

test "the arrows start from the first camper, and go either way round" {
  set_time_limit(2m)
  tab = open_game()
  for (east, south) in [(6.75, 3.75), (9.75, 2.25), (13.25, 5.75)] { click_at(tab, east, south) }
  send_away(tab, 3)
  tab.press("n")
  expect tab.texts(css("tbody .stars")) == ["★★★★★", "★★★☆☆", "★★★★★"] and speaker(tab) == "Wren"
  for (arrow, name) in [("left", "Jun"), ("left", "Nell"), ("up", "Wren"), ("down", "Nell")] {
    tab.press_in(css("#field"), arrow)
    expect speaker(tab) == name
  }
}

test "R with nothing in hand singles out the camper at the aim" {
  set_time_limit(2m)
  tab = open_saved([juns_pitch, pitched(9.75, 2.25)] + sent_away(4) + [nightfall])
  expect speaker(tab) == "Wren"
  tab.press("r")
  expect speaker(tab) == "Jun"
}
