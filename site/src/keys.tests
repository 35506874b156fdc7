import test_tabs { css, wait }
import ./playing { camera_of, is_target_at, open_game, open_hole, result, settings, skip_count }
import ./vector { Spot }

with test_tabs

test "Space is held for the backswing, and Escape calls it off" {
  set_time_limit(120s)
  tab = open_game()
  tab.click("Throw pebble")
  tab.key_down("space")
  expect tab.is_visible("let go to hit")
  tab.press("escape")
  tab.key_repeat("space")
  tab.key_up("space")
  wait(12s)
  expect skip_count(tab) == "0 skips, 3 needed" and tab.count(css(".result")) == 0
  tab.press("space")
  expect result(tab)[0] == "Sank after 7 skips"
}

test "the arrows aim and stop at the limits, but a slider keeps its own" {
  tab = open_game()
  for key in ["left", "left", "down", "down", "down", "down", "down"] { tab.press(key) }
  expect settings(tab)[..2] == ["1.0° left", "0.0°"]
  tab.press_in("Speed", "right")
  expect settings(tab)[..3] == ["1.0° left", "0.0°", "12.6 m/s"]
}

test "the help opens, and keys don't reach the game behind it" {
  tab = open_game()
  tab.click("How to play")
  tab.press("left")
  expect tab.is_visible("Throw the pebble") and settings(tab)[0] == "straight"
}

test "Space swings even on a focused button, Enter presses it, and the help says so" {
  set_time_limit(120s)
  tab = open_game()
  tab.press_in("How to play", "space")
  expect tab.is_disabled("Swing") and tab.count(css("dialog")) == 0
  tab.press_in("How to play", "enter")
  expect tab.has_text(
    css("dialog"),
    "Outside a dialog Space always swings, and Enter presses the focused button.",
  )
}

test "the keys step the pebble's target over a log, and stop it at the bank" {
  set_time_limit(2m)
  tab = open_hole(3)
  for (key, presses, reached) in [
    ("w", 7, Spot { x: 10.0, y: 0.5 }),
    ("w", 1, Spot { x: 11.0, y: 0.5 }),
    ("s", 1, Spot { x: 10.0, y: 0.5 }),
    ("d", 20, Spot { x: 10.0, y: -5.5 }),
  ] {
    pixel = camera_of(tab, 3).project_flat(reached)
    expect not is_target_at(tab, pixel)
    for _ in 0..presses { tab.press(key) }
    expect is_target_at(tab, pixel)
  }
}
