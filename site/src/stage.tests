// What the main canvas shows, read back a pixel at a time.
import test_tabs { BrowserTab, TestColor, css, wait }
import ./course { HoleNumber, hole }
import ./launch { Aim, Launch }
import ./playing { brightness, camera_of, open_game, open_hole, pond_color, set_launch }
import ./shot { Shot }
import ./swings { shot_on }
import ./vector { Point, heading }

with test_tabs

test "the target takes a tie, and nothing beyond its reach" {
  expect takes_target(0.0, 0.0) and takes_target(28.0, 28.0) and not takes_target(5.0, 4.9)
  expect not takes_target(28.1, 100.0)
}

// Opens a hole in a window that's large enough to measure things in.
fn open_large(number: HoleNumber) -> BrowserTab {
  tab = open_hole(number)
  tab.resize(1280, 800)
  wait(400ms)
  tab
}

// How far from the cup, going left on the screen, the last pixel of some kind is.
fn drawn_radius(tab: BrowserTab, within: F64, is_wanted: fn(TestColor) -> Bool) -> F64 {
  cup = camera_of(tab, 1).project_flat(hole(1).layout.cup)
  var left = (within * cup.scale).round()
  while left > 0.0 and not is_wanted(tab.color_at(css("#pond"), cup.x - left, cup.y)) {
    left -= 1.0
  }

  left / cup.scale
}

test "the cup, the ring and the green are drawn at the sizes that earn their stars" {
  set_time_limit(120s)
  tab = open_large(1)
  expect drawn_radius(tab, 0.6, color => color.g < 120).is_near(0.2, 0.05)
  expect drawn_radius(tab, 2.0, color => color.b > 140).is_near(1.1, 0.05)
  expect drawn_radius(tab, 3.05, color => color.g > 190).is_near(2.8, 0.05)
}

fn centered(values: [F64]) -> List<F64> { values.map(it => it - values.sum() / F64(values.size)) }

// This is 1 if the two lists rise and fall together, and about 0 if they have nothing in common.
fn correlation(xs: [F64], ys: [F64]) -> F64 {
  (a, b) = (centered(xs), centered(ys))
  products = List.filled_by(a.size, i => a[i] * b[i])
  products.sum() / (a.sum(it => it * it) * b.sum(it => it * it)).sqrt()
}

test "a spring's waves are drawn where they are at that moment" {
  set_time_limit(120s)
  tab = open_hole(4)
  camera = camera_of(tab, 4)
  wait(2400ms)
  spots = List.filled_by(40, i => Spot { x: 8.5, y: 0.6 } + heading(-100.0) * (0.8 + F64(i) * 0.08))
  shown = spots.map(spot => F64(pond_color(tab, camera.project_flat(spot)).g))

  // This finds the moment whose water best fits the picture, which is brighter where the water
  // falls away from the camera.
  var fits = List.filled_by(41, i => {
    time = 2000 + i * 20
    surface = hole(4).pond().surface(time)
    (time, correlation(shown, spots.map(spot => -surface.at(spot).slope.dot(camera.ahead))))
  })

  fits.sort_with((a, b) => a.1 > b.1)
  (time, fit) = fits[0]
  expect (time - 2400).abs() <= 20 and fit > 0.85
}

// Water is mostly blue, and wood, stone and leaves aren't.
fn is_obstacle_at(tab: BrowserTab, camera: Camera, point: Point) -> Bool {
  color = pond_color(tab, camera.project(point))
  color.b < color.r + 25
}

test "a log and a bough are drawn where they stop a ball" {
  set_time_limit(120s)
  tab = open_large(6)
  camera = camera_of(tab, 6)
  expect hole(6).layout.obstacles == [:bough(5.5, 0.9), :log(10.0, -3.6, 3.6)]
  for y in [-3.3, -2.0] {
    expect is_obstacle_at(tab, camera, Point { x: 10.0, y, z: 0.36 })
    expect not is_obstacle_at(tab, camera, Point { x: 10.0, y, z: 0.8 })
  }

  // The bough's leaves hang in strands, so these count the places along it that have one.
  leaves = [1.1, 0.65].map(z => {
    List
      .filled_by(40, i => Point { x: 5.5, y: -3.4 + F64(i) * 0.05, z })
      .count(point => is_obstacle_at(tab, camera, point))
  })

  expect leaves[0] >= 10 and leaves[1] == 0
}

test "a rock is drawn as wide as it is" {
  set_time_limit(120s)
  tab = open_large(5)
  camera = camera_of(tab, 5)
  :rock(center, radius, _) = hole(5).layout.obstacles[1] else panic("the Dogleg has a rock")
  drawn = [-1.1, -0.85, 0.85, 1.1].map(share => {
    is_obstacle_at(tab, camera, (center + camera.right() * (radius * share)).at_height(0.15))
  })

  expect drawn == [false, true, true, false]
}

// The middle of each dot of the dotted line, 600 ms after the hole was chosen.
fn dots_of(number: HoleNumber, launch: Launch) -> List<Point> {
  forecast = Shot.forecast(hole(number).layout, hole(number).pond(), launch, 600)
  List.filled_by((forecast.path.size - 41) / 20, i => forecast.path[40 + i * 20] + Point { z: 0.1 })
}

// A dot is white, gold or coral, and all of those have full red.
fn is_bright_at(tab: BrowserTab, camera: Camera, point: Point) -> Bool {
  pond_color(tab, camera.project(point)).r > 225
}

test "the rock dims the part of the caddie's line that passes behind it" {
  set_time_limit(120s)
  tab = open_large(5)
  tab.click("Caddie")
  wait(200ms)
  dots = dots_of(5, hole(5).tip.launch)
  expect is_bright_at(tab, camera_of(tab, 5), dots[25])
  expect not is_bright_at(tab, camera_of(tab, 5), dots[dots.size - 3])
}

// Whether a ball would touch a rock on a straight way from this point to the eye.
fn is_way_blocked(number: HoleNumber, camera: Camera, point: Point) -> Bool {
  List.filled_by(600, i => point + (camera.eye - point) * (F64(i) / 600.0)).any(middle => {
    hole(number).layout.obstacles
      .any(it => it is :rock(..) and it.touches(middle - Point { z: 0.1 }))
  })
}

test "the dotted line is dim just where a rock is between it and the eye" {
  set_time_limit(120s)

  // These pass behind a rock and in front of one, as seen from the side and from the tee. On a
  // smaller screen, each dot's dark rim would lie over its neighbor.
  (number, aim, size, goes_behind): (HoleNumber, Aim, (Int, Int), Bool) = each(
    (5, -90, (1280, 800), true),
    (5, 90, (1280, 800), false),
    (5, -90, (900, 1400), false),
    (8, 55, (900, 1400), false),
  )
  tab = open_large(number)
  tab.resize(size.0, size.1)
  launch = Launch { aim, loft: 5, speed: 160, spin: 4000 }
  set_launch(tab, launch)
  wait(200ms)
  camera = camera_of(tab, number)
  var hidden = 0
  for dot in dots_of(number, launch) {
    // A dot at a rock's very edge may go either way.
    around = [camera.right().at_height(0.0), Point { z: 1.0 }].flat_map(way => [
      dot + way * 0.25,
      dot - way * 0.25,
    ])
    if around.all(point => is_way_blocked(number, camera, point)) {
      expect not is_bright_at(tab, camera, dot)
      hidden += 1
    } else if not is_way_blocked(number, camera, dot) {
      expect is_bright_at(tab, camera, dot)
    }
  }

  expect (hidden > 0) == goes_behind
}

test "a rock hides the track of a ball that has gone behind it" {
  set_time_limit(120s)
  tab = open_large(5)
  tab.click("Caddie")
  tab.click("Swing")
  shot = shot_on(5, hole(5).tip.launch, time: 400)
  pixel = camera_of(tab, 5).project(shot.place_at(shot.contacts()[1].time + 150) + Point { z: 0.1 })
  wait(200ms)
  stone = pond_color(tab, pixel)
  wait(2s)
  expect pond_color(tab, pixel) == stone
}

test "a wave is drawn where it is at that moment" {
  set_time_limit(120s)
  tab = open_game()
  tab.set_frame_rate(25)

  // These lie between the pebble's target and the tee, clear of the target's label.
  spots = [1.3, 2.0, 2.7].map(meters => Spot { x: 8.0 - meters, y: -2.0 })
  calm = spots.map(spot => brightness(tab, spot))
  tab.press("p")

  // The pebble lands after 0.7 seconds, and in 1.3 more its wave goes 2.4 m. So these places are on
  // the back of the first crest, on its face, and on water that it hasn't reached.
  wait(2s)
  changes = List.filled_by(3, i => brightness(tab, spots[i]) - calm[i])
  expect changes[0] > 100 and changes[1] < -30 and changes[2].abs() < 20
}

test "the ball is drawn where its shot has it" {
  tab = open_game()
  tab.set_frame_rate(25)
  camera = camera_of(tab, 1)
  flight = shot_on(1, Launch {})
  tab.click("Swing")

  // Half a second is 300 ms of flight, give or take a frame. Only the ball itself is pure white.
  wait(500ms)
  expect List.filled_by(13, i => 270 + i * 5).any(time => {
    color = pond_color(tab, camera.project(flight.place_at(time) + Point { z: 0.1 }))
    color.r + color.g + color.b == 765
  })
}
