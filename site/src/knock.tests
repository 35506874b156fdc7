// Rocks and logs are solid, before a knock and after it.
import random { Rng }
import test_tabs { css, wait }
import ./course { HoleNumber, hole }
import ./launch { Launch }
import ./layout { Layout }
import ./obstacle { Obstacle }
import ./outcome
import ./play { Play }
import ./playing { closeup_color, hit, open_hole, result, skip_count, wood }
import ./shot { Shot }
import ./swings { shot_on }
import ./vector { Point, Spot, heading }
import ./words

// How far a ball here is into a rock or a log, by their own measurements. Its middle is 0.1 m up.
fn depth_in(obstacle: Obstacle, ball: Point) -> F64 {
  middle = ball.z + 0.1
  match obstacle {
    :bough(..) => 0.0
    :log(x, right, left) =>
      min(min(ball.y - right, left - ball.y), 0.34 - (ball.x - x).hypot(middle - 0.18))
    :rock(center, radius, height) => {
      outward = ball.spot().distance_to(center) / (radius + 0.1)
      (1.0 - outward.hypot(middle / (height + 0.1))) * (min(radius, height) + 0.1)
    }
  }
}

fn expect_solid(shot: Shot) {
  for i in 1..shot.path.size {
    step = shot.path[i] - shot.path[i - 1]
    for obstacle in shot.layout.obstacles {
      // A ball that lands is lifted a few millimeters to the surface, perhaps under a log's curve.
      expect depth_in(obstacle, shot.path[i]) < 0.005

      // Nor does it hop through one. It may shave one by what a fast ball covers in a millisecond.
      if step.length() > 0.02 {
        for tenth in 1..10 {
          expect depth_in(obstacle, shot.path[i] - step * (F64(tenth) / 10.0)) < 0.02
        }
      }
    }
  }
}

test "a ball that clips a rock's top, or goes between two, sinks in open water" {
  shot = each(
    shot_on(8, Launch { aim: 125, loft: 35, speed: 175, spin: 2000 }, time: 2100),
    shot_on(8, Launch { aim: -90, loft: 35, speed: 190, spin: 2000 }, time: 700),
  )
  expect words.headline(shot, :sank) == "Hit the rock" and shot.skips() == 1
  expect shot.ending == :sank and shot.layout.is_open_water(shot.last_place().spot())
  expect_solid(shot)
}

test "a ball that clips a log's top meets the water beside it, in the close-up too" with test_tabs {
  set_time_limit(2m)
  tab = open_hole(3)
  tab.set_frame_rate(10)
  tab.press("p")
  wait(2300ms)
  hit(tab, Launch { aim: -35, loft: 35, speed: 115, spin: 5000 })
  expect result(tab)[0] == "Hit the log" and skip_count(tab) == "1 skip, 2 needed"
  tab.click("Replay")
  expect tab.texts(css("tbody td"))[..3] == ["1", "11.6 m/s", "+8.6°"]
  tab.click("Contact 2")
  wait(200ms)

  // The ball has come down beyond the log, and the green is on the right.
  is_wood = [-0.4, 0.0, 0.15].map(along => closeup_color(tab, along, 0.28) == wood)
  expect is_wood == [true, false, false]
}

fn any_launch(edit rng: Rng) -> Launch {
  Launch {
    aim: rng.below(301) - 150,
    loft: rng.below(81),
    speed: 100 + rng.below(101),
    spin: 1000 + 100 * rng.below(41),
  }
}

// `bare` is the same swing with no obstacles.
fn expect_knocked_fairly(shot: Shot, bare: Shot) {
  expect_solid(shot)
  knock = shot.knock else {
    expect shot.path == bare.path and shot.contacts() == bare.contacts()
    return
  }

  until = knock.time - shot.start
  expect shot.path[..until] == bare.path[..until]
  expect shot.contacts().filter(contact => contact.is_held())
    == bare.contacts().filter(contact => contact.time < knock.time)
  expect shot.ending is not none and outcome.judge(shot, 0) is not :made(_)
}

test "no ball is ever in one of the course's rocks or logs, and only a knock changes a shot" {
  set_time_limit(3m)
  number: HoleNumber = each(3..10)
  var rng = random.new(number), play = Play(hole(number))
  for _ in 0..150 {
    play.throw_pebble(Spot { x: 5.0 + rng.float() * 4.0, y: rng.float() * 4.0 - 2.0 })
    play.advance(1500 + rng.below(1500))
    (layout, launch) = (play.hole.layout, any_launch(edit rng))
    expect_knocked_fairly(
      Shot.played(layout, play.pond, launch, play.now),
      Shot.played(Layout { cup: layout.cup }, play.pond, launch, play.now),
    )
  }
}

// A rock or a log that a ball at this place would about touch, with its top, a side or an end.
fn obstacle_near(ball: Point, edit rng: Rng) -> Obstacle {
  way = heading(rng.float() * 360.0)
  if rng.below(2) == 0 {
    end = ball.y + [0.0, 0.05, 2.0][rng.below(3)] * way.y
    x = ball.x + way.x * 0.3
    return if way.y < 0.0 { :log(x, end, end + 4.0) } else { :log(x, end - 4.0, end) }
  }

  (radius, outward) = (0.8 + rng.float() * 0.8, rng.float() * 0.95)
  height = max(ball.z, 0.3) / (1.0 - outward * outward).sqrt()
  :rock(ball.spot() + way * (radius * outward), radius, min(height, 1.6))
}

test "nor is a ball ever in rocks and logs that are heaped in its way" {
  set_time_limit(3m)
  var rng = random.new(each(0..4))
  (open, pond) = (Layout { cup: Spot { x: 30.0 } }, hole(4).pond())
  for _ in 0..150 {
    (launch, time) = (any_launch(edit rng), rng.below(4000))
    bare = Shot.played(open, pond, launch, time)
    ball = bare.path[min(350 + rng.below(700), bare.path.size - 1)]

    // Three could shut in a hollow with no way down, and no hole has three that meet.
    obstacles = List.filled_by(1 + rng.below(2), _ => obstacle_near(ball, edit rng))
    expect_knocked_fairly(Shot.played(Layout { ..open, obstacles }, pond, launch, time), bare)
  }
}
