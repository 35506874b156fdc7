// Whole holes, played through the page as someone would who followed the caddie.
import test_tabs { BrowserTab, becomes_true, css, wait }
import ./course { HoleNumber, hole, hole_count }
import ./playing { open_game, open_hole, result, take_advice }

with test_tabs

fn call(tab: BrowserTab) -> Text { tab.texts(css(".call")).join("") }

fn follow_caddie(tab: BrowserTab, number: HoleNumber) {
  take_advice(tab, number)
  expect becomes_true(8s, () => call(tab) is "Get ready…" | "Now!")
  tab.key_down("space")
  expect becomes_true(8s, () => call(tab) == "Now!")

  // Nobody lets go at once.
  wait(200ms)
  tab.key_up("space")
}

test "someone who follows the caddie finishes all nine holes" {
  set_time_limit(4m)
  tab = open_game()
  for number in 1..=hole_count {
    expect tab.texts(css(".hole h2")) == ["{number}. {hole(number).name}"] and call(tab) == ""
    follow_caddie(tab, number)
    expect result(tab)[0].ends_with("skips!")
    tab.click(if number < hole_count { "Next hole" } else { "See your card" })
  }

  expect tab.is_visible("You've crossed all nine!")
}

test "the caddie never calls a swing at the log on flat water" {
  tab = open_hole(3)
  tab.press("c")
  expect not becomes_true(3s, () => call(tab) != "Not yet")
  tab.press("space")
  expect result(tab)[0] == "Hit the log"
}

test "holding Swing slows the pond to a quarter" {
  tab = open_game()
  tab.press("p")
  tab.key_down("space")

  // A pebble is in the air for 0.7 seconds of the pond's time.
  wait(2400ms)
  expect tab.is_disabled("Throw pebble")
  wait(800ms)
  expect tab.is_enabled("Throw pebble")
}
