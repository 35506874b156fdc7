import test_tabs { wait }
import ../playing { open_game }

with test_tabs

test "holding Swing slows the pond to a quarter" {
  tab = open_game()
  tab.press("p")
  tab.key_down("space")

  // A pebble is in the air for 0.7 seconds of the pond's time.
  wait(2400ms)
  expect tab.is_disabled("Throw pebble")
  wait(800ms)
  expect tab.is_enabled("Throw pebble")
}
