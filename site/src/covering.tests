// Nothing that a player needs is covered or cut off, in any window that README.md promises.
import random
import test_tabs { BoundingBox, BrowserTab, becomes_true, css, wait }
import ./aiming
import ./course { HoleNumber, hole }
import ./draw/camera { Camera }
import ./launch { Launch }
import ./launches { bad_on_third }
import ./playing {
  camera_of, choose_hole, hit, open_game, open_hole, open_round, pick_up_button, result,
  take_advice,
}
import ./vector { Spot }

with test_tabs

// The promise is for any window that's at least as wide and high as one of these.
const smallest = [(568, 320), (740, 280), (360, 550), (320, 640)]

// After those come phones on their sides, upright phones, and larger windows.
const fixed_windows: List<(Int, Int)> = smallest[..] + [
  (802, 293), (592, 336), (640, 360), (780, 360), (667, 375), (844, 390), (932, 430),
  (375, 553), (375, 667), (360, 700), (390, 800),
  (720, 540), (768, 1024), (1280, 800),
]

// These are what's left of a phone's screen beside its browser's bars.
fn short_windows() -> List<(Int, Int)> {
  fixed_windows.filter(((width, height)) => height < if width > height { 360 } else { 640 })
}

// These lie on either side of a size at which the layout changes, as set at style.css's top.
fn edge_windows() -> List<(Int, Int)> {
  heights = [320, 359, 360, 539, 540, 639, 640, 703, 704]
  [359, 360, 639, 640, 641, 704, 705, 720, 721, 992, 993]
    .flat_map(width => heights.map(height => (width, height)))
    .filter(size => smallest.any(least => size.0 >= least.0 and size.1 >= least.1))
}

// Most of these are only a little larger than the smallest, since that's where room is short.
fn drawn_windows(seed: Int) -> List<(Int, Int)> {
  var rng = random.new(seed)
  List.filled_by(8, i => {
    (width, height) = smallest[i % 4]
    (width + rng.below(1 + rng.below(1200)), height + rng.below(1 + rng.below(500)))
  })
}

// Where the gold ring and the pebble's target start, with room for the target's label.
fn starting_places(camera: Camera, number: HoleNumber, launch: Launch) -> List<BoundingBox> {
  var marks: List<(Spot, F64)> = [(aiming.landing(launch), 0.0)]
  if hole(number).has_pebbles { marks.push((hole(number).tip.pebble, 16.0)) }
  marks.map(((spot, label)) => {
    pixel = camera.project_flat(spot)
    (width, height) = (pixel.scale + label, pixel.scale / 2.0)
    BoundingBox {
      x: pixel.x - width / 2.0,
      y: pixel.y - height / 2.0,
      width,
      height: height + label,
    }
  })
}

// The pole is 2 m tall, and its flag flies 0.85 m to the right. The cup is round its foot.
fn flag_box(camera: Camera, number: HoleNumber) -> BoundingBox {
  cup = camera.project_flat(hole(number).layout.cup)
  BoundingBox {
    x: cup.x - 0.2 * cup.scale,
    y: cup.y - 2.0 * cup.scale,
    width: 1.05 * cup.scale,
    height: 2.2 * cup.scale,
  }
}

// Says what's covered or off the screen, at each size.
fn faults(
  tab: BrowserTab,
  number: HoleNumber,
  launch: Launch = Launch {},
  sizes: [(Int, Int)] = fixed_windows,
) -> List<Text> {
  // Once a hole has ended, there's nothing to aim, and no marker is drawn.
  has_markers = tab.is_enabled("Swing")
  var found = List<Text>()
  for (width, height) in sizes {
    tab.resize(width, height)
    camera = camera_of(tab, number)
    places = if has_markers { starting_places(camera, number, launch) } else { [] }
    covers =
      tab.bounding_boxes(css(".hole, .skips, .menu button, .call span, .result, .waiting, .gauge"))
    for box in covers {
      what = "at {width}x{height}, what's at {box.x.to_fixed(0)}, {box.y.to_fixed(0)}"
      if box.overlaps(flag_box(camera, number)) { found.push("{what} covers the flag") }
      if places.any(place => box.overlaps(place)) { found.push("{what} covers a marker") }
      if covers.count(other => other.overlaps(box)) > 1 { found.push("{what} covers another") }
      if not fits(box, camera.width, camera.height) { found.push("{what} is cut off") }
    }

    controls = tab.bounding_boxes(css("button, input, .standing dd"))
    if not controls.all(box => fits(box, F64(width), F64(height))) {
      found.push("at {width}x{height}, a control is cut off")
    }
  }

  tab.resize(720, 540)
  found
}

fn fits(box: BoundingBox, width: F64, height: F64) -> Bool {
  0.0 <= box.x <= width - box.width and 0.0 <= box.y <= height - box.height
}

// A report is measured at once, so it mustn't still be sliding in.
fn open_at(number: HoleNumber, is_round: Bool = false) -> BrowserTab {
  tab = if is_round { open_round(at_hole: number) } else { open_hole(number) }
  tab.set_reduced_motion(true)
  tab
}

fn earn_longest_report(tab: BrowserTab) {
  hit(tab, Launch { loft: 160, speed: 200, spin: 5000 })
  expect result(tab)[1].starts_with("That knocked it down. It met the water at")
}

test "in practice, the longest report covers nothing, on every hole" {
  set_time_limit(5m)
  number: HoleNumber = each(1..10)
  tab = open_at(number)
  earn_longest_report(tab)
  expect faults(tab, number) == []
}

test "in a round, nothing covers the flag, the ring, the pebble's target or the score" {
  set_time_limit(10m)
  number: HoleNumber = each(1..10)
  tab = open_at(number, is_round: true)
  earn_longest_report(tab)
  expect faults(tab, number) == []
  tab.press("c")
  expect faults(tab, number) == []
  tab.press("t")
  expect tab.is_visible("Let it run") and faults(tab, number) == []
  tab.press("space")
  _ = result(tab)
  for _ in 0..2 {
    tab.press("p")
    wait(800ms)
  }

  tab.click(pick_up_button)
  expect faults(tab, number) == []
}

test "the first screen offers a round, or to resume one, and covers nothing" {
  set_time_limit(3m)

  // The third hole has the longest lesson, and the ninth the longest name.
  number: HoleNumber = each(1, 3, 9)
  tab = open_at(number)
  expect tab.is_visible("Play a round") and faults(tab, number) == []
  tab.click("Play a round")
  choose_hole(tab, number)
  expect tab.is_visible("Resume round") and faults(tab, number) == []
}

test "a finishing shot's three buttons cover nothing, before or after the report shrinks" {
  set_time_limit(10m)
  number: HoleNumber = each(1..10)
  tab = open_at(number)
  take_advice(tab, number)
  tab.set_frame_rate(10)
  expect becomes_true(10s, () => tab.is_visible("Now!"))
  tab.click("Swing")
  tab.set_frame_rate(5)
  expect result(tab)[0].ends_with("skips!") and tab.count(css(".choices button")) == 3
  expect faults(tab, number) == []
  tab.press("up")
  expect faults(tab, number) == []
}

test "Try again, Replay and Let it run can be pressed on a phone, and leave the shot in sight" {
  set_time_limit(3m)
  (width, height) = each((1280, 800), (390, 800), (780, 360))
  tab = open_at(3)
  tab.press("p")
  wait(1800ms)
  hit(tab, bad_on_third)
  expect result(tab)[0] == "Hit the log" and faults(tab, 3, launch: bad_on_third) == []

  tab.resize(width, height)
  for button in ["Replay", "Close", "Try again"] { tab.click(button) }
  expect tab.is_visible(css(".gauge")) and faults(tab, 3, launch: bad_on_third) == []
  tab.resize(width, height)
  tab.click("Let it run")
  expect not tab.is_visible("The water is waiting")
}

test "on a short screen, all is clear at the start, with a report, after Try again and with the caddie" {
  set_time_limit(5m)
  sizes = short_windows()
  number: HoleNumber = each(1, 3, 6, 9)
  is_round = each(false, true)
  tab = open_at(number, is_round: is_round)
  expect faults(tab, number, sizes: sizes) == []
  tab.click("Swing")
  _ = result(tab)
  expect faults(tab, number, sizes: sizes) == []
  tab.click("Try again")
  expect faults(tab, number, sizes: sizes) == []
  tab.press("c")
  expect faults(tab, number, launch: hole(number).tip.launch, sizes: sizes) == []
  for (width, height) in sizes {
    tab.resize(width, height)
    expect tab.texts(css(".standing dd")).size == if is_round { 3 } else { 0 }
  }
}

test "nothing is covered or cut off in any window that's large enough" {
  set_time_limit(10m)
  number: HoleNumber = each(1..10)
  tab = open_at(number, is_round: number % 2 == 1)
  earn_longest_report(tab)

  // These call the caddie, shrink the report and take the shot back.
  for i, key in ["c", "up", "t"] {
    tab.press(key)
    expect faults(tab, number, sizes: drawn_windows(number * 3 + i)) == []
  }
}

test "nothing is covered on either side of a size at which the layout changes" {
  set_time_limit(10m)
  tab = open_at(9, is_round: true)
  earn_longest_report(tab)
  tab.press("c")
  expect faults(tab, 9, sizes: edge_windows()) == []
}

test "the controls fit on a phone, either way up" {
  tab = open_game()
  for (width, height) in [(360, 700), (780, 360)] {
    tab.resize(width, height)
    swing = tab.bounding_box("Swing")
    expect not tab.overflows_horizontally(css("html"))
    expect swing.x + swing.width <= F64(width) and swing.y + swing.height <= F64(height)
  }
}
