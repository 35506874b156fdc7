// Dragging the gold ring and the pebble's target.
import random
import test_tabs { BrowserTab, css, wait }
import ./aiming
import ./course { HoleNumber, hole }
import ./draw/camera { Pixel }
import ./launch { Launch }
import ./launches { good_on_third }
import ./playing {
  brightness, camera_of, is_target_at, open_game, open_hole, point_to, result, set_launch, settings,
}
import ./vector { Spot, heading }

with test_tabs

const phones = [(390, 800), (780, 360), (320, 640)]

// The good launch puts the ring beside the target.
fn third_hole_at(size: (Int, Int)) -> BrowserTab {
  tab = open_hole(3, has_touch: true)
  tab.resize(size.0, size.1)
  set_launch(tab, good_on_third)
  tab
}

fn drag(tab: BrowserTab, from: Pixel, to: Pixel) {
  tab.finger_down(css("#pond"), from.x, from.y)
  tab.finger_move(css("#pond"), to.x, to.y)
  tab.finger_up()
}

test "a drag from the ring's middle aims, and leaves the target beside it" {
  set_time_limit(2m)
  tab = third_hole_at(phones[each(0..3)])
  ring = camera_of(tab, 3).project_flat(aiming.landing(good_on_third))
  drag(tab, ring, Pixel { ..ring, x: ring.x + 40.0 })
  expect tab.value("Aim").to_int() is some(aim) and aim > good_on_third.aim
  expect is_target_at(tab, camera_of(tab, 3).project_flat(hole(3).tip.pebble))

  set_launch(tab, good_on_third)
  tab.tap("Throw pebble")
  wait(1800ms)
  tab.tap("Swing")
  expect result(tab)[0] == "On the green, with 2 skips!"
}

test "a drag from the target's middle moves it, and leaves the ring beside it" {
  set_time_limit(2m)
  tab = third_hole_at(phones[each(0..3)])
  target = camera_of(tab, 3).project_flat(hole(3).tip.pebble)
  moved = Pixel { ..target, x: target.x + 40.0 }
  drag(tab, target, moved)
  expect is_target_at(tab, moved)
  expect settings(tab) == ["6.0° left", "1.0°", "15.0 m/s", "5,000 rpm"]
}

fn apart(a: Pixel, b: Pixel) -> F64 { (a.x - b.x).hypot(a.y - b.y) }

test "any drag moves just one marker: the target if it's in reach and nearest, and else the ring" {
  set_time_limit(3m)
  (number, width, height): (HoleNumber, Int, Int) =
    each((3, 390, 800), (1, 780, 360), (7, 1280, 800))
  tab = open_hole(number)
  tab.resize(width, height)
  (camera, tip) = (camera_of(tab, number), hole(number).tip)
  (target, end) = (camera.project_flat(tip.pebble), camera.project_flat(Spot { x: 3.5, y: -2.5 }))
  var rng = random.new(number)
  for turn in 0..16 {
    // The caddie puts the target back, and the ring is then put somewhere near it.
    for _ in 0..2 { tab.press("c") }
    near = tip.pebble + heading(rng.float() * 360.0) * (rng.float() * 30.0 / target.scale)
    launch = aiming.aimed_at(Launch {}, near)
    set_launch(tab, launch)
    ring = camera.project_flat(aiming.landing(launch))

    // Half of the presses are on a marker's very middle.
    way = heading(rng.float() * 360.0) * (rng.float() * 40.0)
    stray = Pixel { ..target, x: target.x + way.x, y: target.y + way.y }
    press = [ring, target, stray, stray][turn % 4]
    takes_target = apart(press, target) <= min(28.0, apart(press, ring))
    tab.point_at(css("#pond"), press.x, press.y)
    tab.pointer_down()
    tab.point_at(css("#pond"), end.x, end.y)
    tab.pointer_up()
    expect is_target_at(tab, end) == takes_target
    expect tab.value("Aim") == if takes_target { "{launch.aim}" } else { "150" }
  }
}

test "dragging on the water aims, and moving without a press doesn't" {
  tab = open_game()
  point_to(tab, Spot { x: 6.0, y: -1.0 })
  expect settings(tab)[0] == "straight"
  tab.pointer_down()
  expect settings(tab)[0] == "9.5° right"
  point_to(tab, Spot { x: 7.0, y: 1.0 })
  tab.pointer_up()
  point_to(tab, Spot { x: 5.0 })
  expect settings(tab)[0] == "8.1° left" and 70 < (tab.value("Loft").to_int() else 0) < 80
}

test "a pebble's waves spread from where its target was dragged" {
  set_time_limit(120s)
  tab = open_game()
  point_to(tab, Spot { x: 8.0, y: -2.0 })
  tab.pointer_down()
  point_to(tab, Spot { x: 14.0, y: -3.0 })
  point_to(tab, Spot { x: 14.0, y: -8.0 })
  tab.pointer_up()
  expect settings(tab)[0] == "straight"

  (near, far) = (Spot { x: 12.5, y: -3.0 }, Spot { x: 8.0, y: -3.5 })
  (near_calm, far_calm) = (brightness(tab, near), brightness(tab, far))
  tab.press("p")
  expect tab.is_disabled("Throw pebble")
  var near_change = 0, far_change = 0
  for _ in 0..15 {
    wait(200ms)
    near_change = max(near_change, (brightness(tab, near) - near_calm).abs())
    far_change = max(far_change, (brightness(tab, far) - far_calm).abs())
  }

  expect near_change > 100 and far_change < 40 and tab.is_enabled("Throw pebble")
}

test "at 780x360, the ring and the pebble's target can be dragged while a report shows" {
  set_time_limit(120s)
  tab = open_game()
  tab.resize(780, 360)
  tab.click("Swing")
  expect result(tab)[0] == "Sank after 7 skips"

  // The middle of the target is a pale stone.
  moved = Spot { x: 11.0, y: -2.0 }
  point_to(tab, Spot { x: 8.0, y: -2.0 })
  tab.pointer_down()
  point_to(tab, moved)
  tab.pointer_up()
  wait(200ms)
  expect brightness(tab, moved) == 230 + 224 + 210 and tab.is_visible("Sank after 7 skips")

  point_to(tab, aiming.landing(Launch {}))
  tab.pointer_down()
  point_to(tab, Spot { x: 7.0, y: 1.0 })
  expect settings(tab)[0] == "8.1° left"
}

test "a second finger doesn't take over the aim" {
  tab = open_game(has_touch: true)
  first = camera_of(tab, 1).project_flat(Spot { x: 5.0, y: 1.0 })
  second = camera_of(tab, 1).project_flat(Spot { x: 12.0, y: -2.0 })
  tab.finger_down(css("#pond"), first.x, first.y)
  tab.finger_down(css("#pond"), second.x, second.y, finger: 2)
  tab.finger_move(css("#pond"), second.x + 20.0, second.y, finger: 2)
  expect settings(tab)[0] == "11.3° left"
}

test "a panel that opens in the middle of a drag ends the drag" {
  tab = open_game()
  point_to(tab, Spot { x: 6.0, y: -1.0 })
  tab.pointer_down()
  tab.press("?")
  tab.pointer_up()
  tab.press("escape")
  point_to(tab, Spot { x: 7.0, y: 1.0 })
  expect settings(tab)[0] == "9.5° right"
}
