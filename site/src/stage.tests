// What the main canvas shows, read back a pixel at a time.
import test_tabs { BrowserTab, TestColor, css, wait }
import ./course { HoleNumber, hole }
import ./playing { open_game }
import ./vector { Spot, heading }

with test_tabs

fn camera_of(tab: BrowserTab, number: HoleNumber) -> Camera {
  box = tab.bounding_box(css("#pond"))
  Camera.framing(hole(number).layout, box.width, box.height)
}

// How far from the cup, going left on the screen, the last pixel of some kind is.
fn drawn_radius(tab: BrowserTab, within: F64, is_wanted: fn(TestColor) -> Bool) -> F64 {
  cup = camera_of(tab, 1).project_flat(hole(1).layout.cup)
  var left = (within * cup.scale).round()
  while left > 0.0 and not is_wanted(tab.color_at(css("#pond"), cup.x - left, cup.y)) {
    left -= 1.0
  }

  left / cup.scale
}

test "the cup, the ring and the green are drawn at the sizes that earn their stars" {
  set_time_limit(120s)
  tab = open_game()
  tab.resize(1280, 800)
  wait(400ms)
  expect drawn_radius(tab, 0.6, color => color.g < 120).is_near(0.2, 0.05)
  expect drawn_radius(tab, 2.0, color => color.b > 140).is_near(1.1, 0.05)
  expect drawn_radius(tab, 3.05, color => color.g > 190).is_near(2.8, 0.05)
}

fn centered(values: [F64]) -> List<F64> { values.map(it => it - values.sum() / F64(values.size)) }

// This is 1 if the two lists rise and fall together, and about 0 if they have nothing in common.
fn correlation(xs: [F64], ys: [F64]) -> F64 {
  (a, b) = (centered(xs), centered(ys))
  products = List.filled_by(a.size, i => a[i] * b[i])
  products.sum() / (a.sum(it => it * it) * b.sum(it => it * it)).sqrt()
}

test "a spring's waves are drawn where they are at that moment" {
  set_time_limit(120s)
  tab = open_game()
  tab.click("Holes")
  tab.click("4. The Spring")
  camera = camera_of(tab, 4)
  wait(2400ms)
  spots = List.filled_by(40, i => Spot { x: 8.5, y: 0.6 } + heading(-100.0) * (0.8 + F64(i) * 0.08))
  shown = spots.map(spot => {
    pixel = camera.project_flat(spot)
    F64(tab.color_at(css("#pond"), pixel.x, pixel.y).g)
  })

  // This finds the moment whose water best fits the picture, which is brighter where the water
  // falls away from the camera.
  var fits = List.filled_by(41, i => {
    time = 2000 + i * 20
    surface = hole(4).pond().surface(time)
    (time, correlation(shown, spots.map(spot => -surface.at(spot).slope.dot(camera.ahead))))
  })

  fits.sort_with((a, b) => a.1 > b.1)
  (time, fit) = fits[0]
  expect (time - 2400).abs() <= 20 and fit > 0.85
}
