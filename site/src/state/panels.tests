// How the replay and the other panels open.
import random
import test_tabs { BrowserTab, css, wait }
import ../launch { Launch }
import ../launches { good_on_third }
import ../playing { hit, open_hole, result }

with test_tabs

fn is_in_sight(tab: BrowserTab, target: Str) -> Bool {
  (part, panel) = (tab.bounding_box(target), tab.bounding_box(css("dialog")))
  panel.y <= part.y and part.y + part.height <= panel.y + panel.height
}

fn is_reason_in_sight(tab: BrowserTab) -> Bool {
  [css("h2", text: "The ball hit the log"), css("#last-reason"), "Close", css("#strip")].all(
    part => is_in_sight(tab, part)
  )
}

test "on a phone on its side, the replay opens on its reason, and stays there" {
  set_time_limit(2m)
  (width, height) = each((780, 360), (640, 360), (802, 293))
  tab = open_hole(3, has_touch: true)
  tab.resize(width, height)
  hit(tab, good_on_third)
  expect result(tab)[0] == "Hit the log"
  tab.tap("Replay")
  expect is_reason_in_sight(tab) and tab.is_focused("Pause")
  wait(5s)
  expect tab.is_visible("Play") and is_reason_in_sight(tab)

  tab.scroll_by(css("#strip"), 0.0, 1000.0)
  wait(1s)
  expect is_in_sight(tab, "Contact 2") and not is_reason_in_sight(tab)
  tab.press("escape")
  tab.tap("Replay")
  expect is_reason_in_sight(tab)
}

test "the replay, the scorecard and the help open at their tops in any window, and stay there" {
  set_time_limit(3m)

  // This shot has eight contacts, which is more than the replay's table can show at once.
  tab = open_hole(1)
  tab.set_reduced_motion(true)
  hit(tab, Launch {})
  expect result(tab)[0] == "Sank after 7 skips"
  (opener, seconds) = each(("Replay", 17), ("Holes", 1), ("How to play", 1))
  var rng = random.new(1)
  drawn = List.filled_by(5, _ => (568 + rng.below(800), 320 + rng.below(300)))
  for (width, height) in [(740, 280), (568, 320), (320, 640)] + drawn {
    tab.resize(width, height)
    tab.press_in(opener, "enter")
    parts = tab.bounding_boxes(css("dialog header, dialog table, dialog ul"))
    expect is_in_sight(tab, css("dialog header"))
    wait(if height == 280 { 1s * seconds } else { 1s })
    expect tab.bounding_boxes(css("dialog header, dialog table, dialog ul")) == parts

    // Where it's left must make no difference next time.
    tab.scroll_by(css("dialog"), 0.0, 1000.0)
    tab.press("escape")
    expect tab.is_focused(opener)
  }
}
