// The Swing button, by mouse and by touch.
import test_tabs { wait }
import ./playing { open_game, point_to, skip_count }
import ./vector { Spot }

with test_tabs

test "a second click doesn't start the shot again" {
  tab = open_game()
  tab.click("Swing")
  wait(1s)
  tab.fire_event("Swing", "click")
  expect skip_count(tab) == "1 skip, 3 needed"
}

test "holding Swing waits for the release, and sliding off calls it off" {
  set_time_limit(120s)
  tab = open_game()
  tab.hover("Swing")
  tab.pointer_down()
  wait(2s)
  expect tab.is_visible("let go to hit") and skip_count(tab) == "0 skips, 3 needed"
  point_to(tab, Spot { x: 7.0 })
  tab.pointer_up()
  wait(2s)
  expect tab.is_visible("hold to slow time") and skip_count(tab) == "0 skips, 3 needed"
}

test "a long touch on Swing hits on release, unless it's interrupted" {
  tab = open_game(has_touch: true)
  tab.finger_down("Swing", 20.0, 20.0)
  tab.cancel_touch()
  expect tab.is_visible("hold to slow time") and tab.is_enabled("Swing")
  tab.finger_down("Swing", 20.0, 20.0)
  wait(1s)
  tab.finger_up()
  expect tab.is_disabled("Swing")
}

test "Escape calls off a swing that the mouse is holding, and Enter swings at once" {
  tab = open_game()
  tab.hover("Swing")
  tab.pointer_down()
  tab.press("escape")
  tab.pointer_up()
  expect tab.is_enabled("Swing")
  tab.press_in("Swing", "enter")
  expect tab.is_disabled("Swing")
}
