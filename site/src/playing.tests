// Steps that the page tests share.
import test_tabs { BrowserTab, becomes_true, css, open_blank_tab, wait }
import ./course { HoleNumber, hole }
import ./draw/camera { Camera, Pixel }
import ./launch { Launch }

// A small window and few frames keep the tests quick. Neither changes what a shot does.
pub fn open_game(has_touch: Bool = false, browser: Str = "tab") -> BrowserTab {
  tab = open_blank_tab(browser: browser)
  if has_touch { tab.add_touch_screen() }
  tab.resize(720, 540)
  tab.visit("/")
  tab.set_frame_rate(5)
  tab
}

pub fn open_hole(number: HoleNumber, has_touch: Bool = false) -> BrowserTab {
  tab = open_game(has_touch: has_touch)
  tab.click("Holes")
  tab.click("{number}. {hole(number).name}")
  tab
}

pub fn set_launch(tab: BrowserTab, aim: Int, loft: Int, speed: Int, spin: Int) {
  for (name, amount) in [("Aim", aim), ("Loft", loft), ("Speed", speed), ("Backspin", spin)] {
    tab.type(name, "{amount}")
  }
}

pub fn settings(tab: BrowserTab) -> List<Text> { tab.texts(css(".slider b")) }
pub fn skip_count(tab: BrowserTab) -> Text { tab.texts(css("#skip-count")).join("") }

// Waits for the ball to stop, and returns the headline and the sentence below it.
pub fn result(tab: BrowserTab) -> List<Text> {
  expect becomes_true(15s, () => tab.count(css(".result")) == 1)
  tab.texts(css(".result h3, .result p"))
}

// The water's height on a canvas that shows a slice of it, this many meters past the contact.
// `across` is the slice's width in meters, and still water is `line` of the way down.
pub fn water_level(tab: BrowserTab, canvas: Str, across: F64, line: F64, meters: F64) -> F64 {
  box = tab.bounding_box(canvas)
  scale = box.width / across
  var y = box.height - 2.0
  while tab.color_at(canvas, box.width / 2.0 + meters * scale, y).b > 100 { y -= 1.0 }

  // That's just above the outline, which is two pixels wide.
  (box.height * line - y - 1.5) / scale
}

pub fn degrees_in(text: Str) -> F64 {
  text.replace("°", "").replace("−", "-").to_float() else panic("that isn't an angle")
}

pub fn open_round() -> BrowserTab {
  tab = open_game()
  tab.click("Play a round")
  tab
}

pub fn hit(tab: BrowserTab, launch: Launch) {
  set_launch(tab, launch.aim, launch.loft, launch.speed, launch.spin)
  tab.click("Swing")
}

// The hole's number and par, its strokes, and the round's total.
pub fn standing(tab: BrowserTab) -> Text {
  [par, strokes, total] = tab.texts(css(".standing dd")) else return "practice"
  "hole {tab.texts(css(".hole h2"))[0].cut('.').0}, par {par}: {strokes}, {total}"
}

pub const pick_up_button = css("#pick-up")

pub fn camera_of(tab: BrowserTab, number: HoleNumber) -> Camera {
  box = tab.bounding_box(css("#pond"))
  Camera.framing(hole(number).layout, box.width, box.height)
}

// Whether the next frame has the pebble's target here. Its middle is a pale stone, 9 pixels wide,
// part of which the dotted line or the ring may cross.
pub fn is_target_at(tab: BrowserTab, pixel: Pixel) -> Bool {
  wait(200ms)
  [0.0, -2.5, 2.5].any(aside => {
    color = tab.color_at(css("#pond"), pixel.x + aside, pixel.y - 0.5)
    (color.r, color.g, color.b) == (230, 224, 210)
  })
}
