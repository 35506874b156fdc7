import test_tabs { BrowserTab, css, wait }
import ./course { hole }
import ./launches { good_on_third }
import ./playing { hit, open_game, open_hole, open_round, pick_up_button, result, set_launch }

with test_tabs

test "the report shrinks to its buttons once the next shot is being set up" {
  tab = open_game()
  tab.click("Swing")

  // A change while the ball is out mustn't hide that ball's report.
  tab.press("up")
  expect result(tab)[0] == "Sank after 7 skips"
  tab.press("up")
  expect not tab.is_visible("Sank after 7 skips") and tab.is_visible("Replay")
}

// Opens the notes by one of their buttons, and returns their headings and sentences.
fn notes(tab: BrowserTab, button: Str) -> List<Text> {
  tab.click(button)
  lines = tab.texts(css("dialog :is(h2, h3, p)"))
  tab.click("Close")
  lines
}

test "the lesson, the advice and a report's sentence are a press away when they're folded" {
  set_time_limit(2m)
  tab = open_round()
  expect tab.is_visible(hole(1).lesson) and not tab.is_visible("Show the lesson")
  tab.resize(568, 320)
  expect not tab.is_visible(hole(1).lesson)
  lesson: List<Text> = ["1. Still Water", hole(1).lesson]
  expect notes(tab, "Show the lesson") == lesson

  tab.click("Swing")
  expect result(tab) == ["Sank after 7 skips"]
  expect notes(tab, "Show the whole report")
    == lesson + ["Sank after 7 skips", "It was down to 5.0 m/s, and a skip needs 5.5."]

  tab.press("c")
  expect notes(tab, "Show the caddie's advice")[2] == "Caddie: {hole(1).tip.advice}"
  tab.click(pick_up_button)
  expect notes(tab, "Show the whole report")[3..] == [
    "Picked up",
    "You scored 8, the limit, after 1 swing, 2 for the caddie and 0 putts.",
    "Sank after 7 skips",
  ]
}

test "a wave waits while the notes are read" {
  set_time_limit(2m)
  tab = open_hole(3)
  tab.resize(568, 320)
  set_launch(tab, good_on_third)
  tab.click("Throw pebble")
  wait(1s)
  tab.click("Show the lesson")
  wait(10s)
  tab.click("Close")
  wait(800ms)
  tab.click("Swing")
  expect result(tab) == ["On the green, with 2 skips!"]
}

// Which of a report's parts, and of the gauge, can be seen.
fn parts_shown(tab: BrowserTab) -> List<Text> {
  parts: List<Text> = ["Hit the log", "Show the whole report", "Try again", "Replay", "Ramp"]
  parts.filter(part => tab.is_visible(part))
}

test "a folded report takes the gauge's place, until the next shot is being set up" {
  set_time_limit(2m)
  (width, height, is_folded) = each((568, 320, true), (375, 553, true), (1280, 800, false))
  tab = open_hole(3)
  tab.resize(width, height)
  hit(tab, good_on_third)
  _ = result(tab)
  if is_folded {
    expect parts_shown(tab) == ["Hit the log", "Show the whole report", "Try again", "Replay"]
  } else {
    expect parts_shown(tab) == ["Hit the log", "Try again", "Replay", "Ramp"]
  }

  tab.press("up")
  expect parts_shown(tab) == ["Try again", "Replay", "Ramp"]
}
