import ../course { HoleNumber, hole }
import ../launch { Launch }
import ../reel
import ../swings { shot_on }
import ../vector { velocity }
import ../water { Water }

type Bearing = Int where -179 <= it <= 179

test "the slice runs along the ball's path, whichever way that goes" (left: Bearing) {
  place = Point { x: 7.0, y: -2.0 }
  motion = velocity(10.0, F64(left), -30.0)
  contact = Contact { time: 0, place, motion, spin: 3000.0, water: Water {} }
  layout = Layout { cup: Spot { x: 22.0 } }
  slice = Slice { layout, contact, width: 420.0, height: 100.0, water_line: 76.0, scale: 100.0 }

  // A meter is 100 pixels. A tenth of a second earlier, the ball was 87 cm back and 50 cm up.
  before = slice.project(place - motion * 0.1)
  expect before.x.is_near(210.0 - 86.6, 0.01) and before.y.is_near(76.0 - 50.0, 0.01)
}

// The close-up's sizes on a small phone, a larger one, one on its side, and a desktop.
const canvases = [(275.0, 136.0), (345.0, 136.0), (714.0, 187.0), (814.0, 216.0)]

test "whatever knocked a ball into the water is in its last close-up, where they met" (
  number: HoleNumber,
  launch: Launch,
) {
  set_time_limit(120s)
  shot = shot_on(number, launch)
  knock = shot.knock else return
  for (width, height) in canvases {
    slice = Slice.for_replay(shot, shot.contacts().size - 1, width, height)
    ball = slice.project(knock.place)
    beside =
      slice.outline(knock.obstacle).filter(pixel => (pixel.x - ball.x).abs() < 0.13 * slice.scale)
    expect 0.0 < ball.x < width
    expect beside.any(pixel => pixel.y > 20.0) and beside.any(pixel => pixel.y < slice.water_line)
  }
}

fn expect_labels_clear(shot: Shot, index: Int, slice: Slice) {
  (angle, limit, facts) = slice.labels(shot)
  for (label, other) in [(angle, limit), (limit, facts), (facts, angle)] {
    (across, up) = (label.width() / 2.0, label.size / 2.0)
    expect across <= label.x <= slice.width - across and up <= label.y <= slice.height - up
    expect (label.x - other.x).abs() >= across + other.width() / 2.0
      or (label.y - other.y).abs() >= label.size
    for frame in index * reel.frames_per_contact..(index + 1) * reel.frames_per_contact {
      ball = slice.ball_at(shot, reel.time_at(shot, frame))
      gap = max((ball.x - label.x).abs() - across, 0.0)
        .hypot(max((ball.y - label.y).abs() - up, 0.0))
      expect gap > ball_radius * slice.scale
    }
  }
}

type Tenths = Int where 0 <= it <= 40

test "every label is in the picture, and clear of the ball and of the others" (
  number: HoleNumber,
  launch: Launch,
  delay: Tenths,
) {
  set_time_limit(120s)
  shot = shot_on(number, launch, time: delay * 100, pebble: hole(number).tip.pebble)
  for (width, height) in canvases {
    for index in 0..shot.contacts().size {
      expect_labels_clear(shot, index, Slice.for_replay(shot, index, width, height))
    }
  }
}

test "the close-up of a ball that was just too slow says so" {
  shot = shot_on(1, Launch {}, time: 300)
  expect Slice.for_replay(shot, 6, 814.0, 216.0).labels(shot).2.text
    == "5.49 m/s, on a ramp of 0.0°"
}

test "a ball that has sunk isn't shown drifting into a rock or a log" {
  set_time_limit(120s)

  // With little backspin, these dive in at every distance up to the first rock or log.
  tried = hole(each(3..10))
  for loft in 40..=100 by 4 {
    for speed in 130..=200 by 10 {
      shot = Shot.played(tried.layout, tried.pond(), Launch { loft, speed, spin: 1000 }, 0)
      if shot.ending == :sank { expect_sinking_clear(shot) }
    }
  }
}

fn expect_sinking_clear(shot: Shot) {
  slice = Slice.for_replay(shot, shot.contacts().size - 1, 814.0, 216.0)
  for time in shot.end()..=reel.time_at(shot, reel.last_frame(shot)) by 10 {
    ball = slice.ball_at(shot, time)
    middle = (slice.water_line - ball.y) / slice.scale
    for obstacle in shot.layout.obstacles {
      span = obstacle.span_at(slice.spot_at(ball.x)) else continue
      expect not (span.bottom < middle < span.top)
    }
  }
}
