// Rocks and logs are solid, before a knock and after it.
import test_tabs { css, wait }
import ./course { HoleNumber, hole }
import ./launch { Launch }
import ./layout { Obstacle }
import ./play { Play }
import ./playing { hit, open_hole, result, skip_count }
import ./shot { Shot }
import ./vector { Point, Spot }
import ./words

// Whether a ball here is in a rock or a log, by their own measurements. Its middle is 0.1 m up, and
// has to be that far from them, less a few millimeters.
fn is_inside(obstacle: Obstacle, ball: Point) -> Bool {
  (middle, reach) = (ball.z + 0.1, 0.095)
  match obstacle {
    :bough(..) => false
    :log(x, right, left) =>
      right < ball.y < left and (ball.x - x).hypot(middle - 0.18) < 0.24 + reach
    :rock(center, radius, height) =>
      (ball.spot().distance_to(center) / (radius + reach)).hypot(middle / (height + reach)) < 1.0
  }
}

fn expect_solid(shot: Shot) {
  for i in 1..shot.path.size {
    expect not shot.layout.obstacles.any(obstacle => is_inside(obstacle, shot.path[i]))

    // Nor does it hop from one side to the other.
    expect (shot.path[i] - shot.path[i - 1]).length() < 0.15
  }
}

fn shot_at(number: HoleNumber, time: Size, launch: Launch, has_pebble: Bool = false) -> Shot {
  var play = Play(hole(number))
  if has_pebble { play.throw_pebble(play.hole.tip.pebble) }
  play.advance(time)
  play.swing(launch)
  play.shot else panic("the ball was hit")
}

test "a ball that clips a rock's top, or goes between two, sinks in open water" {
  shot = each(
    shot_at(8, 2100, Launch { aim: 125, loft: 35, speed: 175, spin: 2000 }),
    shot_at(8, 700, Launch { aim: -90, loft: 35, speed: 190, spin: 2000 }),
  )
  expect words.headline(shot, :sank) == "Hit the rock" and shot.skips() == 1
  expect shot.ending == :sank and shot.layout.is_open_water(shot.last_place().spot())
  expect_solid(shot)
}

test "a ball that clips a log's top meets the water beside it, in the close-up too" with test_tabs {
  set_time_limit(2m)
  tab = open_hole(3)
  tab.set_frame_rate(10)
  tab.press("p")
  wait(2300ms)
  hit(tab, Launch { aim: -35, loft: 35, speed: 115, spin: 5000 })
  expect result(tab)[0] == "Hit the log" and skip_count(tab) == "1 skip, 2 needed"
  tab.click("Replay")
  expect tab.texts(css("tbody td"))[..3] == ["1", "11.6 m/s", "+8.6°"]
  tab.click("Contact 2")
  wait(200ms)

  // The ball has come down beyond the log, and the green is on the right.
  box = tab.bounding_box(css("#closeup"))
  scale = box.width / 4.2
  is_wood = [-0.4, 0.0, 0.15].map(along => {
    color = tab.color_at(
      css("#closeup"),
      box.width / 2.0 + along * scale,
      box.height * 0.76 - 0.28 * scale,
    )
    (color.r, color.g, color.b) == (168, 122, 78)
  })

  expect is_wood == [true, false, false]
}
