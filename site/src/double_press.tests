// Double clicks and double taps on buttons that then go away.
import random
import test_tabs { BrowserTab, css, wait }
import ./course { hole }
import ./launches { bad_on_third, safe_shot }
import ./playing { camera_of, hit, is_target_at, open_game, open_hole, result, settings }
import ./vector { heading }

with test_tabs

// Presses whatever is at a place in the window.
fn press_at(tab: BrowserTab, place: (F64, F64), by_touch: Bool) {
  front = css(["html", "dialog", "dialog.confirm"][tab.count(css("dialog"))])
  corner = tab.bounding_box(front)
  (x, y) = (place.0 - corner.x, place.1 - corner.y)
  if by_touch {
    tab.finger_down(front, x, y)
    tab.finger_up()
  } else {
    tab.point_at(front, x, y)
    tab.pointer_down()
    tab.pointer_up()
  }
}

fn middle_of(tab: BrowserTab, target: Str) -> (F64, F64) {
  box = tab.bounding_box(target)
  (box.x + box.width / 2.0, box.y + box.height / 2.0)
}

fn press_twice(tab: BrowserTab, button: Str, by_touch: Bool) {
  place = middle_of(tab, button)
  press_at(tab, place, by_touch)
  wait(150ms)
  press_at(tab, place, by_touch)
  wait(1s)
}

test "a double press on Try again or Let it run leaves the launch and the target" {
  set_time_limit(2m)
  (width, height, by_touch) = each((1280, 800, false), (390, 800, true), (780, 360, true))
  tab = open_hole(3, has_touch: by_touch)
  tab.set_reduced_motion(true)
  hit(tab, bad_on_third)
  _ = result(tab)
  tab.resize(width, height)
  (launch, target) = (settings(tab), camera_of(tab, 3).project_flat(hole(3).tip.pebble))

  press_twice(tab, "Try again", by_touch)
  expect tab.is_visible("The water is waiting")
  expect settings(tab) == launch and is_target_at(tab, target)

  place = middle_of(tab, "Let it run")
  press_twice(tab, "Let it run", by_touch)
  expect not tab.is_visible("The water is waiting")
  expect settings(tab) == launch and is_target_at(tab, target)

  press_at(tab, place, by_touch)
  expect settings(tab) != launch
}

test "a double click on Next hole leaves the launch" {
  set_time_limit(2m)
  tab = open_hole(1)
  tab.set_reduced_motion(true)
  hit(tab, safe_shot)
  expect result(tab)[0].starts_with("On the green")
  tab.resize(1280, 800)
  tab.double_click("Next hole")
  expect tab.is_visible("2. Pitter-Patter")
  expect settings(tab) == ["5.0° left", "3.0°", "14.5 m/s", "4,000 rpm"]
}

// Apart from Space and Pick up, these are buttons that go away or are covered by a panel.
const tour: List<Text> = [
  "Holes", "3. The Log", "space", "Replay", "Close", "Try again", "Let it run", "How to play",
  "Close", "Play a round", "Pick up", "Show the whole report", "Close", "Next hole", "Holes",
  "Play a round", "Keep it", "Play a round", "Discard it", "Holes", "9. The Long Way Home",
  "Resume round",
]

test "a player who presses each such button twice sees just what one who presses it once sees" {
  set_time_limit(5m)
  (width, height, by_touch) =
    each((700, 560, false), (568, 320, false), (360, 550, true), (740, 280, true))
  once = open_game(has_touch: by_touch, browser: "once")
  twice = open_game(has_touch: by_touch, browser: "twice")
  for tab in [once, twice] {
    tab.set_reduced_motion(true)
    tab.resize(width, height)
  }

  var rng = random.new(width)
  for step in tour {
    if step is "space" | "Pick up" {
      for tab in [once, twice] {
        if step == "space" { tab.press(step) } else { tab.click(css("#pick-up")) }
      }

      _ = result(twice)
      continue
    }

    // The focus brings a button into sight.
    button = if step == "Play a round" and once.count(css("dialog")) > 0 {
      css("dialog button", text: step)
    } else {
      step
    }

    for tab in [once, twice] { tab.focus(button) }
    (x, y) = middle_of(twice, button)
    for tab in [once, twice] { press_at(tab, (x, y), by_touch) }
    wait(Duration.from_ms(rng.below(450)))
    slip = heading(rng.float() * 360.0) * (rng.float() * 15.0)
    press_at(twice, (x + slip.x, y + slip.y), by_touch)
    wait(600ms)
    expect twice.screen() == once.screen()
  }
}

test "the second half doesn't move a slider that the scorecard was covering" {
  set_time_limit(2m)
  by_touch = each(false, true)
  tab = open_game(has_touch: by_touch)
  tab.set_reduced_motion(true)
  tab.resize(568, 320)
  (launch, (_, y)) = (settings(tab), middle_of(tab, "Aim"))
  tab.click("Holes")
  (x, link_y) = middle_of(tab, "3. The Log")
  tab.scroll_by(css("dialog"), 0.0, link_y - y)
  wait(1s)
  for _ in 0..2 { press_at(tab, (x, y), by_touch) }
  expect tab.texts(css("h2")) == ["3. The Log"] and settings(tab) == launch
  wait(1s)
  press_at(tab, (x, y), by_touch)
  expect settings(tab) != launch
}

test "a press is its own if it's over half a second later, or over 32 pixels away" {
  set_time_limit(2m)
  (gap, slip, is_double) = each((490ms, 31.0, true), (510ms, 0.0, false), (0ms, 34.0, false))
  tab = open_game()
  tab.set_reduced_motion(true)
  (launch, (x, y)) = (settings(tab), middle_of(tab, "Play a round"))
  press_at(tab, (x, y), false)
  wait(gap)
  press_at(tab, (x, y + slip), false)
  expect (settings(tab) == launch) == is_double
}

test "a button that stays takes both presses, and a key is never a second half" {
  tab = open_game()
  tab.double_click("Caddie")
  expect tab.attribute("Caddie", "aria-pressed") == "false"
  tab.double_click("How to play")
  tab.press_in("Close", "enter")
  expect tab.count(css("dialog")) == 0
}
