// Trying a shot again, through the page.
import test_tabs { BrowserTab, TestColor, css, wait }
import ./launch { Launch }
import ./launches { ace, bad_on_third, good_on_third }
import ./playing {
  choose_hole, colors_at, hit, open_hole, result, set_launch, settings, skip_count,
}
import ./swings { shot_on }
import ./vector { Point }

with test_tabs

// On the sixth hole, this needs an earlier ball's wave.
const second_ball = Launch { aim: 40, loft: 10, speed: 155, spin: 5000 }

fn is_waiting(tab: BrowserTab) -> Bool {
  expect tab.is_visible("The water is waiting") == tab.is_visible("Let it run")
  tab.is_visible("The water is waiting")
}

fn headline(tab: BrowserTab, launch: Launch) -> Text {
  hit(tab, launch)
  result(tab)[0]
}

fn replay_table(tab: BrowserTab) -> List<Text> {
  tab.click("Replay")
  figures = tab.texts(css("tbody td"))
  tab.click("Close")
  figures
}

// These cross the pebble's rings, and the water where the bad launch sinks.
fn water_colors(tab: BrowserTab) -> List<TestColor> {
  colors_at(tab, 3, List.filled_by(12, i => Point { x: 4.5 + F64(i) * 0.4, y: 0.5 - F64(i) * 0.2 }))
}

// Throws a pebble on the third hole, and hits the bad launch 1.8 seconds later. This returns the
// water and the gauge as they were at the swing.
fn miss_on_a_wave(tab: BrowserTab) -> (List<TestColor>, List<Text>) {
  set_launch(tab, bad_on_third)
  tab.click("Throw pebble")
  wait(1600ms)
  at_swing = (water_colors(tab), tab.texts(css(".gauge dd")))
  expect headline(tab, bad_on_third) == "Hit the log" and skip_count(tab) == "1 skip, 2 needed"
  wait(10s)
  at_swing
}

test "a shot is tried again on the same wave, and then with a better launch" {
  set_time_limit(3m)
  tab = open_hole(3)
  (rings, gauge) = miss_on_a_wave(tab)
  figures = replay_table(tab)
  expect water_colors(tab) != rings and not is_waiting(tab)

  tab.click("Try again")
  tab.press("r")
  expect tab.count(css(".result, dialog")) == 0 and not tab.is_visible("Replay")
  expect skip_count(tab) == "0 skips, 2 needed" and is_waiting(tab)
  expect water_colors(tab) == rings
  wait(5s)
  expect water_colors(tab) == rings and tab.texts(css(".gauge dd")) == gauge

  expect headline(tab, bad_on_third) == "Hit the log" and replay_table(tab) == figures
  tab.click("Try again")
  tab.type("Aim", "{good_on_third.aim}")
  shown = tab.texts(css(".gauge dd"))
  expect headline(tab, good_on_third) == "On the green, with 2 skips!"
  expect shown != gauge and replay_table(tab)[2..5] == shown
}

test "once the water runs, the wave goes by, and there's no shot to take back" {
  set_time_limit(2m)
  tab = open_hole(3)
  _ = miss_on_a_wave(tab)
  tab.click("Try again")
  tab.click("Let it run")
  wait(10s)
  tab.press("t")
  expect not is_waiting(tab) and headline(tab, good_on_third) == "Hit the log"
}

test "the water waits through a swing that's called off, a panel and a long hold" {
  set_time_limit(2m)
  tab = open_hole(4)
  wait(1200ms)
  expect headline(tab, Launch { aim: -15, loft: 160, speed: 135, spin: 5000 }) == "Hit the branches"
  tab.type("Loft", "55")
  tab.press("t")
  expect settings(tab)[1] == "5.5°"

  tab.key_down("space")
  wait(1s)
  tab.press("escape")
  tab.key_up("space")
  for panel in ["How to play", "Holes"] {
    tab.click(panel)
    tab.press("t")
    tab.click("Close")
    wait(1s)
  }

  // This hole has no pebbles.
  tab.press("p")
  expect is_waiting(tab)
  tab.hover("Swing")
  tab.pointer_down()
  wait(2s)
  tab.pointer_up()
  expect not is_waiting(tab) and result(tab)[0] == "Inside the ring, with 3 skips!"
}

test "the wave of the ball before is still there" {
  set_time_limit(2m)
  tab = open_hole(6)
  tab.set_frame_rate(25)
  hit(tab, second_ball)

  // This is 2.6 seconds on the pond's clock, which runs at 0.6 until the last contact.
  slow = shot_on(6, second_ball).end()
  wait(Duration.from_ms(slow * 10 / 6 + 2600 - slow))
  expect tab.is_visible("Hit the log")
  tab.set_frame_rate(5)
  expect headline(tab, Launch { ..second_ball, loft: 160 }) == "Hit the branches"
  wait(10s)
  tab.click("Try again")
  expect headline(tab, second_ball).ends_with("with 2 skips!") and tab.is_visible("Next hole")
}

test "the splash of a ball that's taken back has gone" {
  set_time_limit(2m)
  tab = open_hole(6)
  expect headline(tab, second_ball) == "Hit the log"
  tab.press("t")
  tab.press("t")
  wait(2600ms)
  expect not is_waiting(tab) and headline(tab, second_ball) == "Hit the log"
}

test "a pebble that was in the air hangs there, and lands once the water runs" {
  set_time_limit(2m)
  tab = open_hole(3)
  tab.set_frame_rate(10)
  tab.press("p")
  wait(300ms)
  expect headline(tab, good_on_third) == "Hit the log"

  // This is where the pebble is after 0.3 of its 0.7 seconds. A later one doesn't take its place.
  (place, stone) = (Point { x: 2.786, y: 0.557, z: 1.331 }, 0xd8 + 0xd2 + 0xc4)
  tab.press("p")
  wait(2s)
  tab.click("Try again")
  expect tab.is_disabled("Throw pebble")
  tab.press("p")
  wait(2s)
  expect is_waiting(tab) and colors_at(tab, 3, [place]).sum(it => it.r + it.g + it.b) == stone
  tab.click("Let it run")
  wait(1500ms)
  expect headline(tab, good_on_third) == "On the green, with 2 skips!"
}

test "T needs a ball that has stopped, later pebbles go, and a new one starts the water" {
  set_time_limit(2m)
  tab = open_hole(3)
  tab.press("t")
  expect not is_waiting(tab)
  hit(tab, good_on_third)
  wait(400ms)
  tab.press("t")
  expect not is_waiting(tab) and not tab.is_visible("Try again") and result(tab)[0] == "Hit the log"

  tab.click("Throw pebble")
  wait(1800ms)
  tab.click("Try again")
  expect headline(tab, good_on_third) == "Hit the log"
  tab.click("Try again")
  tab.click("Throw pebble")
  expect not is_waiting(tab)
  wait(1800ms)
  expect headline(tab, good_on_third) == "On the green, with 2 skips!"
}

test "a T that's held counts once, and one in the replay does nothing" {
  set_time_limit(2m)
  tab = open_hole(3)
  expect headline(tab, good_on_third) == "Hit the log"
  tab.press("r")
  tab.press("t")
  tab.click("Close")
  expect not is_waiting(tab)
  tab.key_down("t")
  tab.key_repeat("t")
  tab.key_up("t")
  expect is_waiting(tab)

  choose_hole(tab, 3)
  expect not is_waiting(tab)
}

test "the caddie and the pebble's target stay as they are now" {
  set_time_limit(2m)
  tab = open_hole(3)
  _ = miss_on_a_wave(tab)
  tab.click("Caddie")
  tab.press("a")
  tab.click("Try again")
  expect tab.attribute("Caddie", "aria-pressed") == "true" and settings(tab)[0] == "6.0° left"

  // The middle of the target is a pale stone.
  expect colors_at(tab, 3, [Point { x: 6.5, y: 1.0 }]).sum(it => it.r + it.g + it.b)
    == 230 + 224 + 210
  expect tab.texts(css(".call span")) == ["Now!"]
  tab.type("Aim", "{bad_on_third.aim}")
  expect tab.texts(css(".call span")) == ["Not yet"]
}

test "a shot that's taken back keeps its stars" {
  set_time_limit(2m)
  tab = open_hole(1)
  expect headline(tab, ace).starts_with("In the cup")
  tab.click("Try again")
  expect not tab.is_visible("Next hole")
  tab.click("Holes")
  expect tab.count(css("tr:nth-child(1) .lit")) == 3
}

test "the help explains it, and lists its key" {
  tab = open_hole(1)
  tab.press("?")
  expect tab.has_text(css("dialog"), "takes your last shot back to the moment of its swing")
  expect tab.has_text(css("dialog"), "no stroke or free pebble")
  expect tab.is_visible("Try again, or let it run")
}
