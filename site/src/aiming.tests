// Where a tent or a piece is held, and which way round.
import test_tabs { BrowserTab, css, wait }
import ./helpers {
  click_at, figures, juns_pitch, last_move_is, open_game, open_saved, pitched, placed, point_at,
  press_all, send_away, sent_away,
}

with test_tabs

const invitation = "Point at some open ground."
const refusal = "Jun’s tent is in the way."

fn hint(tab: BrowserTab) -> Text { tab.texts(css(".prospect")).join("") }

test "a tent that starts on top of the last isn't refused until it's moved a cell or turned" {
  set_time_limit(2m)
  tab = open_game()
  click_at(tab, 6.75, 3.75)
  expect hint(tab) == invitation and tab.is_disabled("Pitch here")
  point_at(tab, 6.9, 3.9)
  expect hint(tab) == invitation and tab.is_disabled("Pitch here")
  point_at(tab, 7.25, 3.75)
  expect hint(tab) == refusal
  tab.press("ctrl+z")
  click_at(tab, 6.75, 3.75)
  expect hint(tab) == invitation
  tab.press("r")
  expect hint(tab) == refusal
}

test "a tent isn't refused for where a piece was put back" {
  set_time_limit(2m)
  tab = open_saved([juns_pitch])
  tab.press("b")
  point_at(tab, 7.25, 3.75)
  expect hint(tab) == refusal
  tab.press("escape")
  expect hint(tab) == invitation
}

test "the morning's tent starts at the aim, and is refused only if that was moved overnight" {
  set_time_limit(2m)
  is_moved = each(false, true)
  tab = open_saved([juns_pitch] + sent_away(4))
  point_at(tab, if is_moved { 13.25 } else { 7.25 }, 3.75)
  send_away(tab, 1)
  tab.press("n")
  if is_moved { tab.press_in(css("#field"), "right") }
  tab.press("n")
  expect hint(tab) == (if is_moved { refusal } else { invitation })
}

test "a tent and a piece are turned separately, and a new weekend resets them and the forecast" {
  set_time_limit(2m)
  (tab, sunday) = (open_game(), "Sunday: gale from the south")
  tab.press("r")
  point_at(tab, 9.75, 2.25)
  tab.click(sunday)
  press_all(tab, ["b", "r", "escape"])
  expect figures(tab) == "pull 16, hold 16, 5.2 m"
  tab.press("w")
  click_at(tab, 13.25, 6.5)
  expect last_move_is(tab, placed("windbreak", 13.25, 6.5, is_turned: true))
  tab.click("Undo")
  expect tab.attribute(sunday, "aria-pressed") == "true"
  tab.click("Field 1")
  tab.click("Start")
  expect tab.is_visible("On Friday") and figures(tab) == "pull 8, hold 16, 4.6 m"
  wait(1s)
  tab.press("b")
  click_at(tab, 13.0, 5.75)
  expect last_move_is(tab, placed("board", 13.0, 5.75))
}

test "a tent stops at the fence, and the arrows move it on from where it stopped" {
  set_time_limit(2m)
  tab = open_game()
  point_at(tab, -0.5, 5.25)
  stopped = hint(tab)
  expect figures(tab).ends_with("hold 10, 10.0 m")
  for _ in 0..2 {
    tab.press("left")
    expect hint(tab) == stopped
  }

  tab.press("right")
  expect figures(tab).ends_with("hold 14, 8.7 m")
  tab.press("enter")
  expect last_move_is(tab, pitched(1.75, 5.25))
}
