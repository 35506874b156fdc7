// Steps that the page tests share.
import test_tabs { BrowserTab, TestColor, becomes_true, css, open_blank_tab, wait }
import ./course { HoleNumber, hole }
import ./draw/camera { Camera, Pixel }
import ./launch { Launch }
import ./launches { good_on_third }
import ./swings { opener_on }
import ./vector { Point, Spot }

// A small window and few frames keep the tests quick. Neither changes what a shot does.
pub fn open_game(has_touch: Bool = false, browser: Str = "tab") -> BrowserTab {
  tab = open_blank_tab(browser: browser)
  if has_touch { tab.add_touch_screen() }
  tab.resize(720, 540)
  tab.visit("/")
  tab.set_frame_rate(5)
  tab
}

pub fn choose_hole(tab: BrowserTab, number: HoleNumber) {
  tab.click("Holes")
  tab.click("{number}. {hole(number).name}")
}

pub fn open_hole(number: HoleNumber, has_touch: Bool = false) -> BrowserTab {
  tab = open_game(has_touch: has_touch)
  choose_hole(tab, number)
  tab
}

// The third hole, at the moment when a pebble's wave would lift the good launch over the log.
pub fn open_third_on_a_wave() -> BrowserTab {
  tab = open_hole(3)
  set_launch(tab, good_on_third)
  tab.click("Throw pebble")
  wait(1800ms)
  tab
}

pub const pick_up_button = css("#pick-up")

// A new round, in which the holes before this one have been picked up.
pub fn open_round(at_hole: HoleNumber = 1) -> BrowserTab {
  tab = open_game()
  tab.click("Play a round")
  for _ in 1..at_hole {
    tab.click(pick_up_button)
    tab.click("Next hole")
  }

  tab
}

pub fn set_launch(tab: BrowserTab, launch: Launch) {
  tab.type("Aim", "{launch.aim}")
  tab.type("Loft", "{launch.loft}")
  tab.type("Speed", "{launch.speed}")
  tab.type("Backspin", "{launch.spin}")
}

pub fn hit(tab: BrowserTab, launch: Launch) {
  set_launch(tab, launch)
  tab.click("Swing")
}

// Calls the caddie, and makes the wave that the advice asks for.
pub fn take_advice(tab: BrowserTab, number: HoleNumber) {
  tab.click("Caddie")
  match opener_on(number) {
    some(:pebble) => tab.click("Throw pebble")
    some(:ball) => {
      tab.press("space")
      expect result(tab)[0] == "Hit the log"
    }
    none => {}
  }
}

pub fn settings(tab: BrowserTab) -> List<Text> { tab.texts(css(".slider b")) }
pub fn skip_count(tab: BrowserTab) -> Text { tab.texts(css("#skip-count")).join("") }

// Waits for the ball to stop, and returns the headline and the sentence below it.
pub fn result(tab: BrowserTab) -> List<Text> {
  expect becomes_true(15s, () => tab.count(css(".result")) == 1)
  tab.texts(css(".result h3, .result p"))
}

pub fn column(tab: BrowserTab, number: Int) -> List<Text> {
  tab.texts(css("tbody tr > :nth-child({number})"))
}

// The obstacles' colors in the replay.
pub const wood = TestColor { r: 168, g: 122, b: 78, a: 255 }
pub const stone = TestColor { r: 125, g: 128, b: 126, a: 255 }
pub const leaves = TestColor { r: 92, g: 156, b: 76, a: 255 }

// The close-up's color this many meters past the contact, and this high above still water.
pub fn closeup_color(tab: BrowserTab, along: F64, up: F64) -> TestColor {
  box = tab.bounding_box(css("#closeup"))
  scale = box.width / 4.2
  tab.color_at(css("#closeup"), box.width / 2.0 + along * scale, box.height * 0.76 - up * scale)
}

// The water's height on a canvas that shows a slice of it, this many meters past the contact.
// `across` is the slice's width in meters, and still water is `line` of the way down.
pub fn water_level(tab: BrowserTab, canvas: Str, across: F64, line: F64, meters: F64) -> F64 {
  box = tab.bounding_box(canvas)
  scale = box.width / across
  var y = box.height - 2.0
  while tab.color_at(canvas, box.width / 2.0 + meters * scale, y).b > 100 { y -= 1.0 }

  // That's just above the outline, which is two pixels wide.
  (box.height * line - y - 1.5) / scale
}

pub fn degrees_in(text: Str) -> F64 {
  text.replace("°", "").replace("−", "-").to_float() else panic("that isn't an angle")
}

// The hole's number and par, its strokes, and the round's total.
pub fn standing(tab: BrowserTab) -> Text {
  [par, strokes, total] = tab.texts(css(".standing dd")) else return "practice"
  "hole {tab.texts(css(".hole h2"))[0].cut('.').0}, par {par}: {strokes}, {total}"
}

pub fn camera_of(tab: BrowserTab, number: HoleNumber) -> Camera {
  box = tab.bounding_box(css("#pond"))
  Camera.framing(hole(number).layout, box.width, box.height)
}

pub fn pond_color(tab: BrowserTab, pixel: Pixel) -> TestColor {
  tab.color_at(css("#pond"), pixel.x, pixel.y)
}

// The picture at these places, in the next frame.
pub fn colors_at(tab: BrowserTab, number: HoleNumber, points: [Point]) -> List<TestColor> {
  wait(200ms)
  camera = camera_of(tab, number)
  points.map(point => pond_color(tab, camera.project(point)))
}

// These two are for the first hole.
pub fn brightness(tab: BrowserTab, spot: Spot) -> Int {
  color = pond_color(tab, camera_of(tab, 1).project_flat(spot))
  color.r + color.g + color.b
}

pub fn point_to(tab: BrowserTab, spot: Spot) {
  pixel = camera_of(tab, 1).project_flat(spot)
  tab.point_at(css("#pond"), pixel.x, pixel.y)
}

// Whether the next frame has the pebble's target here. Its middle is a pale stone, 9 pixels wide,
// part of which the dotted line or the ring may cross.
pub fn is_target_at(tab: BrowserTab, pixel: Pixel) -> Bool {
  wait(200ms)
  [0.0, -2.5, 2.5].any(aside => {
    color = tab.color_at(css("#pond"), pixel.x + aside, pixel.y - 0.5)
    (color.r, color.g, color.b) == (230, 224, 210)
  })
}
