import test_tabs { css, wait }
import ./aiming
import ./launch { Launch }
import ./playing {
  brightness, camera_of, degrees_in, hit, open_game, open_third_on_a_wave, point_to, pond_color,
  result, set_launch, settings, skip_count,
}
import ./swings { shot_on }
import ./vector { Point, Spot }

with test_tabs

test "the first swing skips and falls short, and the skips are counted as they happen" {
  tab = open_game()
  expect skip_count(tab) == "0 skips, 3 needed"
  tab.click("Swing")

  // The first two contacts come at about 0.65 and 1.3 seconds, at the pace of play.
  wait(1s)
  expect skip_count(tab) == "1 skip, 3 needed" and tab.count(css(".result")) == 0
  expect tab.count(css(".pips .lit")) == 1 and tab.count(css(".pips i")) == 3
  expect result(tab) == ["Sank after 7 skips", "It was down to 5.0 m/s, and a skip needs 5.5."]
  expect skip_count(tab) == "7 skips, 3 needed" and tab.count(css(".pips .lit")) == 7
}

test "a normal shot hits the branches" {
  tab = open_game()
  set_launch(tab, Launch { aim: 25, loft: 150, speed: 200, spin: 1000 })
  expect settings(tab) == ["2.5° right", "15.0°", "20.0 m/s", "1,000 rpm"]
  tab.click("Swing")
  expect result(tab)[0] == "Hit the branches"
}

test "a ball that gets there with too few skips doesn't count" {
  set_time_limit(120s)
  tab = open_game()
  hit(tab, Launch { aim: -20, loft: 10, speed: 180, spin: 5000 })
  expect result(tab)
    == ["That doesn't count", "It got there with 2 of the 3 skips that this hole needs."]
}

test "a second click doesn't start the shot again" {
  tab = open_game()
  tab.click("Swing")
  wait(1s)
  tab.fire_event("Swing", "click")
  expect skip_count(tab) == "1 skip, 3 needed"
}

test "dragging on the water aims, and moving without a press doesn't" {
  tab = open_game()
  point_to(tab, Spot { x: 6.0, y: -1.0 })
  expect settings(tab)[0] == "straight"
  tab.pointer_down()
  expect settings(tab)[0] == "9.5° right"
  point_to(tab, Spot { x: 7.0, y: 1.0 })
  tab.pointer_up()
  point_to(tab, Spot { x: 5.0 })
  expect settings(tab)[0] == "8.1° left" and 70 < (tab.value("Loft").to_int() else 0) < 80
}

test "holding Swing waits for the release, and sliding off calls it off" {
  set_time_limit(120s)
  tab = open_game()
  tab.hover("Swing")
  tab.pointer_down()
  wait(2s)
  expect tab.is_visible("let go to hit") and skip_count(tab) == "0 skips, 3 needed"
  point_to(tab, Spot { x: 7.0 })
  tab.pointer_up()
  wait(2s)
  expect tab.is_visible("hold to slow time") and skip_count(tab) == "0 skips, 3 needed"
}

test "Space is held for the backswing, and Escape calls it off" {
  set_time_limit(120s)
  tab = open_game()
  tab.click("Throw pebble")
  tab.key_down("space")
  expect tab.is_visible("let go to hit")
  tab.press("escape")
  tab.key_repeat("space")
  tab.key_up("space")
  wait(12s)
  expect skip_count(tab) == "0 skips, 3 needed" and tab.count(css(".result")) == 0
  tab.press("space")
  expect result(tab)[0] == "Sank after 7 skips"
}

test "the arrows aim and stop at the limits, but a slider keeps its own" {
  tab = open_game()
  for key in ["left", "left", "down", "down", "down", "down", "down"] { tab.press(key) }
  expect settings(tab)[..2] == ["1.0° left", "0.0°"]
  tab.press_in("Speed", "right")
  expect settings(tab)[..3] == ["1.0° left", "0.0°", "12.6 m/s"]
}

test "a pebble's waves spread from where its target was dragged" {
  set_time_limit(120s)
  tab = open_game()
  point_to(tab, Spot { x: 8.0, y: -2.0 })
  tab.pointer_down()
  point_to(tab, Spot { x: 14.0, y: -3.0 })
  point_to(tab, Spot { x: 14.0, y: -8.0 })
  tab.pointer_up()
  expect settings(tab)[0] == "straight"

  (near, far) = (Spot { x: 12.5, y: -3.0 }, Spot { x: 8.0, y: -3.5 })
  (near_calm, far_calm) = (brightness(tab, near), brightness(tab, far))
  tab.press("p")
  expect tab.is_disabled("Throw pebble")
  var near_change = 0, far_change = 0
  for _ in 0..15 {
    wait(200ms)
    near_change = max(near_change, (brightness(tab, near) - near_calm).abs())
    far_change = max(far_change, (brightness(tab, far) - far_calm).abs())
  }

  expect near_change > 100 and far_change < 40 and tab.is_enabled("Throw pebble")
}

test "the gauge gives the first contact's angle and limit, and warns when it's too steep" {
  tab = open_game()

  // From 0.5 m up, a level ball at 10 m/s comes down at about 17.3 degrees with little backspin.
  set_launch(tab, Launch { aim: 0, loft: 0, speed: 100, spin: 1000 })
  [ramp, angle, limit] = tab.texts(css(".gauge dd")) else panic("the gauge has three figures")
  expect ["0.0°", "+0.1°", "−0.1°", "+0.2°", "−0.2°"].has(ramp) and angle.starts_with("17.")
  expect limit == "15.0°" and tab.count(css(".gauge .bad")) == 1
  tab.type("Backspin", "4000")
  expect tab.texts(css(".gauge dd"))[2] == "21.0°" and tab.count(css(".gauge .bad")) == 0
}

test "the sound stays off after a reload" {
  tab = open_game()
  tab.click("Turn sound off")
  tab.reload()
  expect tab.is_visible("Turn sound on")
}

test "the help opens, and keys don't reach the game behind it" {
  tab = open_game()
  tab.click("How to play")
  tab.press("left")
  expect tab.is_visible("Throw the pebble") and settings(tab)[0] == "straight"
}

test "Space swings even on a focused button, Enter presses it, and the help says so" {
  set_time_limit(120s)
  tab = open_game()
  tab.press_in("How to play", "space")
  expect tab.is_disabled("Swing") and tab.count(css("dialog")) == 0
  tab.press_in("How to play", "enter")
  expect tab.has_text(
    css("dialog"),
    "Outside a dialog Space always swings, and Enter presses the focused button.",
  )
}

test "the controls fit on a phone, either way up" {
  tab = open_game()
  for (width, height) in [(360, 700), (780, 360)] {
    tab.resize(width, height)
    swing = tab.bounding_box("Swing")
    expect not tab.overflows_horizontally(css("html"))
    expect swing.x + swing.width <= F64(width) and swing.y + swing.height <= F64(height)
  }
}

test "at 780x360, the ring and the pebble's target can be dragged while a report shows" {
  set_time_limit(120s)
  tab = open_game()
  tab.resize(780, 360)
  tab.click("Swing")
  expect result(tab)[0] == "Sank after 7 skips"

  // The middle of the target is a pale stone.
  moved = Spot { x: 11.0, y: -2.0 }
  point_to(tab, Spot { x: 8.0, y: -2.0 })
  tab.pointer_down()
  point_to(tab, moved)
  tab.pointer_up()
  wait(200ms)
  expect brightness(tab, moved) == 230 + 224 + 210 and tab.is_visible("Sank after 7 skips")

  point_to(tab, aiming.landing(Launch {}))
  tab.pointer_down()
  point_to(tab, Spot { x: 7.0, y: 1.0 })
  expect settings(tab)[0] == "8.1° left"
}

test "a long touch on Swing hits on release, unless it's interrupted" {
  tab = open_game(has_touch: true)
  tab.finger_down("Swing", 20.0, 20.0)
  tab.cancel_touch()
  expect tab.is_visible("hold to slow time") and tab.is_enabled("Swing")
  tab.finger_down("Swing", 20.0, 20.0)
  wait(1s)
  tab.finger_up()
  expect tab.is_disabled("Swing")
}

test "Escape calls off a swing that the mouse is holding, and Enter swings at once" {
  tab = open_game()
  tab.hover("Swing")
  tab.pointer_down()
  tab.press("escape")
  tab.pointer_up()
  expect tab.is_enabled("Swing")
  tab.press_in("Swing", "enter")
  expect tab.is_disabled("Swing")
}

test "a second finger doesn't take over the aim" {
  tab = open_game(has_touch: true)
  first = camera_of(tab, 1).project_flat(Spot { x: 5.0, y: 1.0 })
  second = camera_of(tab, 1).project_flat(Spot { x: 12.0, y: -2.0 })
  tab.finger_down(css("#pond"), first.x, first.y)
  tab.finger_down(css("#pond"), second.x, second.y, finger: 2)
  tab.finger_move(css("#pond"), second.x + 20.0, second.y, finger: 2)
  expect settings(tab)[0] == "11.3° left"
}

test "the report shrinks to its buttons once the next shot is being set up" {
  tab = open_game()
  tab.click("Swing")

  // A change while the ball is out mustn't hide that ball's report.
  tab.press("up")
  expect result(tab)[0] == "Sank after 7 skips"
  tab.press("up")
  expect not tab.is_visible("Sank after 7 skips") and tab.is_visible("Replay")
}

test "a panel that opens in the middle of a drag ends the drag" {
  tab = open_game()
  point_to(tab, Spot { x: 6.0, y: -1.0 })
  tab.pointer_down()
  tab.press("?")
  tab.pointer_up()
  tab.press("escape")
  point_to(tab, Spot { x: 7.0, y: 1.0 })
  expect settings(tab)[0] == "9.5° right"
}

test "nothing that's pressed at random breaks the page" {
  set_time_limit(3m)
  open_game().run_random_steps(40)
}

test "a wave is drawn where it is at that moment" {
  set_time_limit(120s)
  tab = open_game()
  tab.set_frame_rate(25)

  // These lie between the pebble's target and the tee, clear of the target's label.
  spots = [1.3, 2.0, 2.7].map(meters => Spot { x: 8.0 - meters, y: -2.0 })
  calm = spots.map(spot => brightness(tab, spot))
  tab.press("p")

  // The pebble lands after 0.7 seconds, and in 1.3 more its wave goes 2.4 m. So these places are on
  // the back of the first crest, on its face, and on water that it hasn't reached.
  wait(2s)
  changes = List.filled_by(3, i => brightness(tab, spots[i]) - calm[i])
  expect changes[0] > 100 and changes[1] < -30 and changes[2].abs() < 20
}

test "the gauge's angle takes in the ramp of a passing wave" {
  tab = open_third_on_a_wave()
  figures = tab.texts(css(".gauge dd")).map(figure => degrees_in(figure))
  expect figures[0] > 5.0 and (figures[1] - figures[0]).is_near(10.7, 0.4)
}

test "the ball is drawn where its shot has it" {
  tab = open_game()
  tab.set_frame_rate(25)
  camera = camera_of(tab, 1)
  flight = shot_on(1, Launch {})
  tab.click("Swing")

  // Half a second is 300 ms of flight, give or take a frame. Only the ball itself is pure white.
  wait(500ms)
  expect List.filled_by(13, i => 270 + i * 5).any(time => {
    color = pond_color(tab, camera.project(flight.place_at(time) + Point { z: 0.1 }))
    color.r + color.g + color.b == 765
  })
}
