import test_tabs
import ./helpers { click_at, field_name, open_game, open_saved, placed }

with test_tabs

test "the camp is cleared only once a real field is chosen and started" {
  set_time_limit(2m)
  tab = open_game()
  click_at(tab, 6.75, 3.75)
  tab.click("Field 1")
  expect tab.is_visible("Starting again clears the camp that you’re pitching.")
  for mistake in ["", "0", "10000", "two"] {
    tab.type("Field number", mistake)
    expect tab.is_disabled("Start")
  }

  tab.click("Cancel")
  expect field_name(tab) == "The field, with 1 tent"
  tab.click("Field 1")
  tab.type("Field number", "42")
  tab.click("Start")
  expect tab.is_visible("Field 42") and field_name(tab) == "The field, with 0 tents"
}

test "starting again warns of losing gear, even before any camper has come" {
  set_time_limit(2m)
  has_gear = each(false, true)
  tab = if has_gear { open_saved([placed("stake", 4.5, 2.5)]) } else { open_game() }
  tab.click("Field 1")
  expect tab.is_visible("Starting again clears the camp that you’re pitching.") == has_gear
}
