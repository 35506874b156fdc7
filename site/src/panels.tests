// How the replay and the other panels open.
import test_tabs { BrowserTab, css, wait }
import ./launch { Launch }
import ./playing { hit, open_hole, result }

with test_tabs

fn is_in_sight(tab: BrowserTab, target: Str) -> Bool {
  (part, panel) = (tab.bounding_box(target), tab.bounding_box(css("dialog")))
  panel.y <= part.y and part.y + part.height <= panel.y + panel.height
}

fn is_reason_in_sight(tab: BrowserTab) -> Bool {
  [css("h2", text: "The ball hit the log"), css("#last-reason"), "Close", css("#profile")].all(
    part => is_in_sight(tab, part)
  )
}

test "on a phone on its side, the replay opens on its reason, and stays there" {
  set_time_limit(2m)
  (width, height) = each((780, 360), (640, 360), (802, 293))
  tab = open_hole(3, has_touch: true)
  tab.resize(width, height)
  hit(tab, Launch { aim: -60, loft: 10, speed: 150, spin: 5000 })
  expect result(tab)[0] == "Hit the log"
  tab.tap("Replay")
  expect is_reason_in_sight(tab)
  wait(5s)
  expect tab.is_visible("Play") and is_reason_in_sight(tab)

  tab.scroll_by(css("#profile"), 0.0, 1000.0)
  wait(1s)
  expect is_in_sight(tab, "Contact 2") and not is_reason_in_sight(tab)
  tab.press("escape")
  tab.tap("Replay")
  expect is_reason_in_sight(tab)
}
