// Double clicks and double taps on buttons that then go away.
import test_tabs { BrowserTab, css, wait }
import ./course { hole }
import ./launch { Launch }
import ./launches { safe_shot }
import ./playing { camera_of, hit, is_target_at, open_hole, result, settings }

with test_tabs

// Presses whatever is at a place in the window.
fn press_at(tab: BrowserTab, place: (F64, F64), by_touch: Bool) {
  if by_touch {
    tab.finger_down(css("html"), place.0, place.1)
    tab.finger_up()
  } else {
    tab.point_at(css("html"), place.0, place.1)
    tab.pointer_down()
    tab.pointer_up()
  }
}

fn middle_of(tab: BrowserTab, target: Str) -> (F64, F64) {
  box = tab.bounding_box(target)
  (box.x + box.width / 2.0, box.y + box.height / 2.0)
}

fn press_twice(tab: BrowserTab, button: Str, by_touch: Bool) {
  place = middle_of(tab, button)
  press_at(tab, place, by_touch)
  wait(150ms)
  press_at(tab, place, by_touch)
  wait(1s)
}

test "a double press on Try again or Let it run leaves the launch and the target" {
  set_time_limit(2m)
  (width, height, by_touch) = each((1280, 800, false), (390, 800, true), (780, 360, true))
  tab = open_hole(3, has_touch: by_touch)
  tab.set_reduced_motion(true)
  hit(tab, Launch { aim: 60, loft: 10, speed: 150, spin: 5000 })
  _ = result(tab)
  tab.resize(width, height)
  (launch, target) = (settings(tab), camera_of(tab, 3).project_flat(hole(3).tip.pebble))

  press_twice(tab, "Try again", by_touch)
  expect tab.is_visible("The water is waiting")
  expect settings(tab) == launch and is_target_at(tab, target)

  place = middle_of(tab, "Let it run")
  press_twice(tab, "Let it run", by_touch)
  expect not tab.is_visible("The water is waiting")
  expect settings(tab) == launch and is_target_at(tab, target)

  press_at(tab, place, by_touch)
  expect settings(tab) != launch
}

test "a double click on Next hole leaves the launch" {
  set_time_limit(2m)
  tab = open_hole(1)
  tab.set_reduced_motion(true)
  hit(tab, safe_shot)
  expect result(tab)[0].starts_with("On the green")
  tab.resize(1280, 800)
  tab.double_click("Next hole")
  expect tab.is_visible("2. Pitter-Patter")
  expect settings(tab) == ["5.0° left", "3.0°", "14.5 m/s", "4,000 rpm"]
}
