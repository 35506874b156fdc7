import test_tabs { BrowserTab, TestColor, css, wait }
import ./course { HoleNumber, hole }
import ./launch { Launch }
import ./launches { good_on_third, sinker }
import ./obstacle { Obstacle }
import ./play { Play }
import ./swings { shot_on }
import ./vector { Point, Spot, heading }
import ./playing {
  closeup_color, column, degrees_in, hit, leaves, open_game, open_hole, open_third_on_a_wave,
  result, set_launch, skip_count, stone, water_level, wood,
}

with test_tabs

fn replay_of(launch: Launch, on_hole: HoleNumber = 1) -> BrowserTab {
  tab = open_hole(on_hole)
  hit(tab, launch)
  _ = result(tab)
  tab.click("Replay")
  tab
}

test "the replay lists every contact, and says why the last sank" {
  tab = replay_of(sinker)
  expect tab.is_visible("The last contact was too slow")
  expect tab.texts(css("#last-reason")) == ["It was down to 5.3 m/s, and a skip needs 5.5."]

  // The first contact comes in at 9.9 m/s along and 2.9 down. Each takes a tenth of the backspin.
  expect column(tab, 2) == ["10.3 m/s", "8.2 m/s", "6.9 m/s", "6.0 m/s", "5.3 m/s"]
  expect column(tab, 4).map(angle => angle.cut('.').0[..]) == ["16", "12", "10", "9", "8"]
  expect column(tab, 5) == ["21.0°", "20.2°", "19.5°", "18.8°", "18.2°"]
  expect column(tab, 6) == ["Skipped", "Skipped", "Skipped", "Skipped", "Sank: too slow"]
}

test "the replay plays through, stops at a chosen contact, and starts again from its end" {
  set_time_limit(120s)
  tab = replay_of(sinker)
  wait(3s)
  expect tab.is_visible("Contact 2 of 5")
  tab.click("Contact 4")
  wait(3s)
  expect tab.is_visible("Contact 4 of 5")
  tab.click("Play")
  wait(5s)
  expect tab.is_visible("Contact 5 of 5")
  tab.click("Play")
  wait(1s)
  expect tab.is_visible("Contact 1 of 5")
  tab.press("escape")
  expect tab.count(css("dialog")) == 0
}

test "the replay says why a last contact held, or was too steep" {
  set_time_limit(120s)
  held = replay_of(Launch { aim: -23, loft: 20, speed: 137, spin: 3000 })
  expect held.is_visible("The last contact held")
  held.close()
  steep = replay_of(Launch { aim: 0, loft: 100, speed: 100, spin: 1000 })
  expect steep.is_visible("The last contact was too steep") and column(steep, 5) == ["15.0°"]
}

test "a ball that bounces on the bank and drops back in is reported as too slow" {
  set_time_limit(120s)
  launch = Launch { aim: 55, loft: 60, speed: 140, spin: 3500 }
  shot = shot_on(1, launch, time: 2400)
  expect shot.path.any(place => place.z == 0.0 and shot.layout.ground(place.spot()) == :rough)

  tab = open_hole(1)
  wait(2400ms)
  hit(tab, launch)
  expect result(tab) == ["Sank after 5 skips", "It was down to 2.7 m/s, and a skip needs 5.5."]
  tab.click("Replay")
  expect column(tab, 2) == ["13.9 m/s", "11.4 m/s", "9.8 m/s", "8.5 m/s", "7.6 m/s", "2.7 m/s"]
}

test "there's nothing to replay before a shot, or while the ball is out" {
  tab = open_game()
  tab.press("r")
  tab.click("Swing")
  wait(1s)
  tab.press("r")
  expect tab.count(css("dialog")) == 0
  _ = result(tab)
  tab.press("r")
  expect tab.count(css("dialog")) == 1
}

fn closeup_level(tab: BrowserTab, meters: F64) -> F64 {
  water_level(tab, css("#closeup"), 4.2, 0.76, meters)
}

test "the ramp that's drawn under a contact is the one that the ball met" {
  set_time_limit(120s)
  tab = open_third_on_a_wave()
  tab.click("Swing")
  expect result(tab)[0].starts_with("On the green")

  // A pebble that's thrown once the shot's waves have died drops them from the pond in play.
  if each(false, true) {
    wait(9s)
    tab.click("Throw pebble")
  }

  tab.click("Replay")

  // This is a moment before the touch, so that the ball doesn't hide the water.
  tab.type("Moment", "30")
  wait(200ms)
  rise = closeup_level(tab, 0.15) - closeup_level(tab, -0.15)
  listed = degrees_in(column(tab, 3)[0])
  expect listed > 5.0 and (rise / 0.3).atan().to_degrees().is_near(listed, 2.5)

  // This launch comes down at about 10.7 degrees, and the ramp adds to that.
  expect (degrees_in(column(tab, 4)[0]) - listed).is_near(10.7, 0.4)
}

test "the close-up rests the ball on its contact, in a wedge that tilts with the water" {
  set_time_limit(120s)
  tab = open_third_on_a_wave()
  tab.click("Swing")
  _ = result(tab)
  tab.click("Replay")

  // Just before the touch, the ball doesn't yet hide the water.
  tab.type("Moment", "30")
  wait(200ms)
  level = (closeup_level(tab, 0.15) + closeup_level(tab, -0.15)) / 2.0
  tab.click("Contact 1")
  wait(200ms)
  expect closeup_color(tab, 0.0, level + 0.1).r == 255

  // The steepest path that would skip comes down at the limit less the ramp.
  (ramp, limit) = (degrees_in(column(tab, 3)[0]), degrees_in(column(tab, 5)[0]))
  greens = [-2.0, 2.0].map(beyond => {
    back = heading(limit - ramp + beyond) * 1.4
    closeup_color(tab, -back.x, level + back.y).g
  })

  expect ramp > 5.0 and greens[0] > 80 and greens[1] < 60
}

fn is_grass(color: TestColor) -> Bool { color.g > color.b + 40 }

test "a ball that lands on the green is shown on grass in the close-up" {
  set_time_limit(120s)
  tab = open_hole(2)
  tab.click("Caddie")
  tab.click("Swing")
  expect result(tab)[0] == "Inside the ring, with 7 skips!"
  tab.click("Replay")
  tab.click("Contact 7")
  wait(200ms)
  expect is_grass(closeup_color(tab, 1.1, -0.1)) and not is_grass(closeup_color(tab, -0.5, -0.1))
}

// The strip's color below the ground, this many meters from the tee.
fn strip_color(tab: BrowserTab, shot: Shot, meters: F64) -> TestColor {
  box = tab.bounding_box(css("#strip"))
  x = (meters + 1.0) / (shot.layout.cup.x + 4.8) * box.width
  tab.color_at(css("#strip"), x, box.height - 1.5)
}

test "the replay shows water where the ball had water, and grass where it had grass" {
  set_time_limit(120s)

  // These end in the cup, beside the green, on each bank and in the water short of the green.
  launch = each(
    Launch { aim: -23, speed: 137 },
    Launch { aim: 70, speed: 137 },
    Launch { aim: 150, speed: 150 },
    Launch { aim: -150, speed: 150 },
    Launch {},
  )
  shot = shot_on(1, launch)
  tab = replay_of(launch)
  tab.click("Contact {shot.contacts().size}")
  wait(200ms)

  last = shot.contacts()[shot.contacts().size - 1]
  for step in -5..=5 {
    along = F64(step) * 0.4
    spot = last.place.spot() + heading(last.motion.spot().degrees()) * along
    expect is_grass(closeup_color(tab, along, -0.15)) == (shot.layout.ground(spot) != :water)
  }

  for contact in shot.contacts() { expect not is_grass(strip_color(tab, shot, contact.place.x)) }
  expect is_grass(strip_color(tab, shot, shot.last_place().x)) == (shot.ending != :sank)
}

fn heading_and_reason(tab: BrowserTab) -> List<Text> { tab.texts(css("dialog h2, #last-reason")) }

test "the replay of a ball that hit the log names it, and lists the knock between the contacts" {
  set_time_limit(120s)
  tab = replay_of(good_on_third, on_hole: 3)
  expect heading_and_reason(tab) == [
    "The ball hit the log",
    "That knocked it down. It was down to 2.4 m/s, and a skip needs 5.5.",
  ]
  expect column(tab, 6) == ["Skipped", "Hit the log", "Sank: too slow"]
  expect column(tab, 1) == ["1", "", "2"] and column(tab, 2) == ["14.9 m/s", "", "2.4 m/s"]
  tab.click("Contact 2")
  expect tab.is_visible("Contact 2 of 2") and skip_count(tab) == "1 skip, 2 needed"
}

test "the replay of a ball that hit the rock names it" {
  set_time_limit(120s)
  tab = replay_of(Launch { aim: 0, loft: 20, speed: 140, spin: 3000 }, on_hole: 5)
  expect heading_and_reason(tab)[0] == "The ball hit the rock"
  expect skip_count(tab) == "1 skip, 3 needed"
}

test "a knock by the branches comes before the only contact" {
  set_time_limit(120s)
  tab = replay_of(Launch { aim: 0, loft: 160, speed: 180, spin: 3000 })
  expect heading_and_reason(tab)[0] == "The ball hit the branches"
  expect column(tab, 6) == ["Hit the branches", "Sank: too steep"] and column(tab, 1) == ["", "1"]
  expect degrees_in(column(tab, 4)[1]).is_near(77.0, 0.5) and column(tab, 5) == ["", "13.0°"]
  expect tab.is_visible("Contact 1 of 1") and skip_count(tab) == "0 skips, 3 needed"
}

test "any shot's replay has each contact once, and any knock in its place among them" (
  number: HoleNumber,
  launch: Launch,
) {
  set_time_limit(120s)
  shot = shot_on(number, launch)

  // Within a millisecond, a ball meets an obstacle before it meets the water.
  var happened = List<Text>()
  for time in 0..=shot.end() {
    if shot.knock is some(knock) and knock.time == time {
      happened.push("Hit the {knock.obstacle.name()}")
    }

    for contact in shot.contacts() {
      if contact.time == time { happened.push(words.effect(contact.impact())) }
    }
  }

  expect lines_of(shot).map(line => line.result) == happened
  expect lines_of(shot).filter_map(line => line.index)
    == List.filled_by(shot.contacts().size, i => i)
  expect words.whole_reason(shot).starts_with("That knocked it down") == (shot.knock is not none)
}

test "a knock comes before a contact in the same millisecond" {
  launch = Launch { aim: -20, loft: 74, speed: 153, spin: 4300 }
  shot = shot_on(3, launch)
  expect shot.knock?.time == shot.contacts()[0].time
  expect lines_of(shot).map(line => line.result) == ["Hit the log", "Sank: too slow"]
  expect words.whole_reason(shot).starts_with("That knocked it down. It was down to")
}

test "a knock over the bank comes after the last contact" {
  var play = Play(hole(7))
  for delay in [1200, 1300, 800, 1100, 1400] {
    play.throw_pebble(Spot { x: 9.0, y: -1.0 })
    play.advance(delay)
  }

  play.swing(Launch { aim: -148, loft: 11, speed: 177, spin: 3400 })
  shot = play.shot else panic("the ball was hit")
  expect shot.ending == :stopped and lines_of(shot).last()?.result == "Hit the branches"
  expect words.replay_heading(shot) == "The ball hit the branches"
  expect words.whole_reason(shot)
    .starts_with("That knocked it down on the grass, after a contact that held. It met")
}

test "the close-up shows the log or the rock beside the falling ball, toward the green" {
  set_time_limit(120s)
  (tab, color) = if each(true, false) {
    (replay_of(good_on_third, on_hole: 3), wood)
  } else {
    (replay_of(Launch { aim: 0, loft: 20, speed: 140, spin: 3000 }, on_hole: 5), stone)
  }

  tab.click("Contact 2")
  wait(200ms)
  expect closeup_color(tab, 0.5, 0.2) == color and closeup_color(tab, -0.5, 0.2) != color
}

test "the close-up reaches up to the branches that knocked the ball down" {
  set_time_limit(120s)
  tab = replay_of(Launch { aim: 0, loft: 160, speed: 180, spin: 3000 })
  tab.click("Contact 1")
  wait(200ms)
  width = tab.bounding_box(css("#closeup")).width
  expect List
    .filled_by(40, i => tab.color_at(css("#closeup"), F64(40 + i) / 80.0 * width, 2.0))
    .has(leaves)
}

// What's at a point, by the obstacles' own measurements.
fn stuff_at(obstacles: [Obstacle], at: Point) -> TestColor? {
  for obstacle in obstacles {
    match obstacle {
      :bough(x, clearance) if (at.x - x).abs() < 0.3 and at.y > -3.6 and at.z > clearance =>
        return leaves
      :log(x, right, left) if right < at.y < left and (at.x - x).hypot(at.z - 0.18) < 0.24 =>
        return wood
      :rock(center, radius, height)
        if (at.spot().distance_to(center) / radius).hypot(at.z / height) < 1.0 => return stone
      else => continue
    }
  }

  none
}

// This is the air, the water or the wedge, and not a ball, a line or a label.
fn is_empty_space(color: TestColor) -> Bool { color.r < 70 and color.b > color.r + 40 }

test "the close-up has an obstacle just where the hole has one" {
  set_time_limit(120s)

  // These hit a log, a rock and a rock's side, and pass under branches and beside a rock.
  (number, launch, index): (HoleNumber, Launch, Int) = each(
    (3, good_on_third, 1),
    (5, Launch { speed: 140 }, 1),
    (5, Launch { aim: 68, speed: 140 }, 1),
    (3, good_on_third, 0),
    (5, Launch { aim: -100, speed: 140 }, 1),
  )
  shot = shot_on(number, launch)
  tab = replay_of(launch, on_hole: number)
  tab.resize(390, 800)
  tab.click("Contact {index + 1}")
  wait(200ms)

  // The green is on the right, even if the ball has been knocked back.
  contact = shot.contacts()[index]
  ahead = heading((contact.motion.y / contact.motion.x).atan().to_degrees())
  for step in -13..=13 {
    for up in [0.15, 0.35, 0.5, 0.8, 1.0] {
      along = F64(step) * 0.15

      // The slice is as thick as the ball, and a place that's within 3 cm of an edge may go either
      // way.
      near = [-0.03, 0.03].map(off => {
        [-0.1, 0.0, 0.1]
          .filter_map(aside => {
            spot = contact.place.spot() + ahead * (along + off) + ahead.turned_left() * aside
            stuff_at(shot.layout.obstacles, spot.at_height(up))
          })
          .first()
      })

      color = closeup_color(tab, along, up)
      if near.all(stuff => stuff is not none) { expect not is_empty_space(color) }
      if [wood, stone, leaves].has(color) { expect near.has(color) }
    }
  }
}

fn replay_of_near_miss() -> BrowserTab {
  tab = open_game()
  tab.set_frame_rate(10)
  wait(300ms)
  tab.click("Swing")
  expect result(tab)[0] == "Sank after 6 skips"
  tab.click("Replay")
  tab
}

test "a ball that was just too slow doesn't read as fast enough" {
  set_time_limit(120s)
  tab = replay_of_near_miss()
  expect heading_and_reason(tab)
    == ["The last contact was too slow", "It was down to 5.49 m/s, and a skip needs 5.50."]
  expect column(tab, 6) == List<Text>.filled(6, "Skipped") + ["Sank: too slow"]
  expect column(tab, 2)[6] == "5.49 m/s"
}

test "all of the last result can be seen on a phone" {
  set_time_limit(120s)
  tab = replay_of_near_miss()
  tab.resize(390, 800)
  (cell, shown) =
    (tab.bounding_box(css("td", text: "Sank: too slow")), tab.bounding_box(css(".contacts")))
  expect cell.x + cell.width <= shown.x + shown.width
  expect cell.y + cell.height <= shown.y + shown.height
}

test "the replay never has to be scrolled sideways, even with its longest figures and results" {
  set_time_limit(120s)
  tab = open_hole(5)
  match each("a turn", "a knock", "a near miss") {
    "a turn" => {
      tab.click("Caddie")
      tab.click("Throw pebble")
      wait(2400ms)
    }
    "a knock" => set_launch(tab, Launch { aim: 0, loft: 160, speed: 180, spin: 3000 })
    else => set_launch(tab, Launch { aim: 0, loft: 49, speed: 109, spin: 1800 })
  }

  tab.click("Swing")
  _ = result(tab)
  tab.click("Replay")
  expect ["° left", "° right", "Hit the branches", "16.6003°"].any(
    text => tab.has_text(css("tbody"), text)
  )
  for width in [320, 360, 390, 480, 641, 780] {
    tab.resize(width, 800)
    expect not tab.overflows_horizontally(css("dialog, .contacts, td:not(:first-child)"))
  }
}

test "the ball comes into the close-up with no label over it" {
  set_time_limit(120s)
  tab = replay_of(Launch { aim: 0, loft: 0, speed: 180, spin: 3000 })
  tab.type("Moment", "1")
  wait(200ms)

  // All of the ball is pale, and a label has a dark outline.
  shot = shot_on(1, Launch { loft: 0, speed: 180 })
  ball = shot.place_at(reel.time_at(shot, 1)) - shot.contacts()[0].place
  for turn in 0..24 {
    out = heading(F64(turn) * 15.0) * 0.08
    expect closeup_color(tab, ball.x + out.x, ball.z + 0.1 + out.y).r > 170
  }
}

// The strip's color this many meters from the tee, and this high.
fn strip_color_at(tab: BrowserTab, number: HoleNumber, meters: F64, up: F64) -> TestColor {
  box = tab.bounding_box(css("#strip"))
  x = (meters + 1.0) / (hole(number).layout.cup.x + 4.8) * box.width
  tab.color_at(css("#strip"), x, (box.height - 22.0) * (1.0 - up / 1.5))
}

test "the strip shows the branches 6 m out and the log 10.5 m out" {
  set_time_limit(120s)
  tab = replay_of(good_on_third, on_hole: 3)
  wait(200ms)
  expect strip_color_at(tab, 3, 6.0, 1.2) == leaves and strip_color_at(tab, 3, 10.5, 0.2) == wood
}

// An obstacle as it's seen from the side, as far up as the strip goes.
data Block { from: F64, to: F64, bottom: F64 = 0.0, top: F64 = 1.5 }

fn block_of(obstacle: Obstacle) -> Block {
  match obstacle {
    :bough(x, clearance) => Block { from: x - 0.3, to: x + 0.3, bottom: clearance }
    :log(x, _, _) => Block { from: x - 0.24, to: x + 0.24, top: 0.42 }
    :rock(center, radius, height) => Block {
      from: center.x - radius,
      to: center.x + radius,
      top: min(height, 1.5),
    }
  }
}

// How red the strip should be at a place. A rock lets most of what's behind it show through.
fn due_red(number: HoleNumber, meters: F64, up: F64) -> F64 {
  var red = 11.0
  for obstacle in hole(number).layout.obstacles {
    block = block_of(obstacle)
    if not (block.from < meters < block.to and block.bottom < up < block.top) { continue }
    red = match obstacle {
      :bough(..) => F64(leaves.r)
      :log(..) => F64(wood.r)
      :rock(..) => 0.8 * red + 40.0
    }
  }

  red
}

test "the strip shows every obstacle where it is, on every hole" {
  set_time_limit(120s)

  // This ball sinks short of them all, so that its path hides none.
  number: HoleNumber = each(1..10)
  tab = replay_of(Launch { aim: 0, loft: 0, speed: 100, spin: 1000 }, on_hole: number)
  wait(200ms)
  for block in hole(number).layout.obstacles.map(block_of) {
    for meters in [block.from - 0.07, block.from + 0.07, block.to - 0.07, block.to + 0.07] {
      for up in [block.bottom - 0.05, block.bottom + 0.05, block.top - 0.05, block.top + 0.05] {
        if not (0.0 < up < 1.5) { continue }
        expect F64(strip_color_at(tab, number, meters, up).r)
          .is_near(due_red(number, meters, up), 2.0)
      }
    }
  }
}
