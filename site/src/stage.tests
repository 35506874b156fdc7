// What the main canvas shows, read back a pixel at a time.
import test_tabs { BrowserTab, TestColor, css, wait }
import ./course { HoleNumber, hole }
import ./playing { open_game }

with test_tabs

fn camera_of(tab: BrowserTab, number: HoleNumber) -> Camera {
  box = tab.bounding_box(css("#pond"))
  Camera.framing(hole(number).layout, box.width, box.height)
}

// How far from the cup, going left on the screen, the last pixel of some kind is.
fn drawn_radius(tab: BrowserTab, within: F64, is_wanted: fn(TestColor) -> Bool) -> F64 {
  cup = camera_of(tab, 1).project_flat(hole(1).layout.cup)
  var left = (within * cup.scale).round()
  while left > 0.0 and not is_wanted(tab.color_at(css("#pond"), cup.x - left, cup.y)) {
    left -= 1.0
  }

  left / cup.scale
}

test "the cup, the ring and the green are drawn at the sizes that earn their stars" {
  set_time_limit(120s)
  tab = open_game()
  tab.resize(1280, 800)
  wait(400ms)
  expect drawn_radius(tab, 0.6, color => color.g < 120).is_near(0.2, 0.05)
  expect drawn_radius(tab, 2.0, color => color.b > 140).is_near(1.1, 0.05)
  expect drawn_radius(tab, 3.05, color => color.g > 190).is_near(2.8, 0.05)
}
