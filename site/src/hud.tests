import test_tabs { BoundingBox, BrowserTab, css }
import ./aiming
import ./course { HoleNumber, hole }
import ./draw/camera { Camera }
import ./launch { Launch }
import ./playing { open_hole, result, set_launch }
import ./vector

with test_tabs

// Where the gold ring and the pebble's target start, with room for the target's label.
fn starting_places(tab: BrowserTab, number: HoleNumber) -> List<BoundingBox> {
  pond = tab.bounding_box(css("#pond"))
  camera = Camera.framing(hole(number).layout, pond.width, pond.height)
  var marks: List<(vector.Spot, F64)> = [(aiming.landing(Launch {}), 0.0)]
  if hole(number).has_pebbles { marks.push((hole(number).tip.pebble, 16.0)) }
  marks.map(((spot, label)) => {
    pixel = camera.project_flat(spot)
    (width, height) = (pixel.scale + label, pixel.scale / 2.0)
    BoundingBox {
      x: pixel.x - width / 2.0,
      y: pixel.y - height / 2.0,
      width,
      height: height + label,
    }
  })
}

fn expect_clear_on_any_screen(tab: BrowserTab, number: HoleNumber) {
  tab.set_reduced_motion(true)
  screens = [
    (780, 360), (640, 360), (667, 375), (844, 390), (932, 430), (720, 540), (390, 800), (768, 1024),
    (1280, 800),
  ]
  covered = screens.filter(((width, height)) => {
    tab.resize(width, height)
    panels = tab.bounding_boxes(css(".result, .gauge"))
    starting_places(tab, number).any(place => panels.any(panel => panel.overlaps(place)))
  })

  expect covered == []
}

test "the longest report is clear of the ring and the pebble's target, on every hole" {
  set_time_limit(5m)
  number: HoleNumber = each(1..10)
  tab = open_hole(number)
  set_launch(tab, 0, 160, 200, 5000)
  tab.click("Swing")
  expect result(tab)[1].starts_with("That knocked it down. It met the water at")
  expect_clear_on_any_screen(tab, number)
}

test "a report with stars and two buttons is clear of them too" {
  set_time_limit(120s)
  number: HoleNumber = each(1, 2)
  tab = open_hole(number)
  tab.click("Caddie")
  tab.click("Swing")
  expect result(tab)[0].ends_with("skips!")
  expect_clear_on_any_screen(tab, number)
}
