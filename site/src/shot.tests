import ./course { HoleNumber, hole }
import ./outcome
import ./play { Play }
import ./swings { shot_on }
import ./vector { Spot }
import ./water { Ripple, Splash }

const short_pond = Layout { cup: Spot { x: 22.0, y: 1.0 } }
const long_pond = Layout { cup: Spot { x: 60.0 } }

fn calm_shot(layout: Layout, launch: Launch = Launch { speed: 140 }) -> Shot {
  Shot.played(layout, Pond {}, launch, 0)
}

test "a level launch lands where a falling ball would" {
  // It falls 0.5 m at 9.8 less 0.3 of lift, which takes 0.324 seconds.
  first = calm_shot(long_pond, launch: Launch { loft: 0, speed: 100, spin: 1000 }).contacts()[0]
  expect first.place.x.is_near(3.22, 0.03) and 322 <= first.time <= 326
}

test "a ball skips until it's too slow, and that last contact earns nothing" {
  shot = calm_shot(long_pond)
  expect shot.ending == :sank and shot.skips() == 8 and shot.contacts().size == 9
  expect shot.contacts()[8].verdict() == :too_slow
  expect shot.skips_by(shot.contacts()[2].time) == 3
  expect shot.skips_by(shot.contacts()[2].time - 1) == 2
}

test "a lofted ball dives in" {
  shot = calm_shot(long_pond, launch: Launch { loft: 160 })
  expect shot.skips() == 0 and shot.contacts().map(contact => contact.verdict()) == [:too_steep]
}

test "a ball that crosses stops on the green, and backspin stops it sooner" {
  spun = calm_shot(short_pond, launch: Launch { speed: 150, spin: 5000 })
  unspun = calm_shot(short_pond, launch: Launch { speed: 170, spin: 1000 })
  expect spun.ending == :stopped and short_pond.is_on_green(spun.last_place().spot())
  expect unspun.last_place().x > spun.last_place().x + 1.0
}

test "a ball that hits a log drops in the water in front of it" {
  shot = calm_shot(Layout { ..long_pond, obstacles: [:log(11.0, -3.0, 3.0)] })
  expect shot.knock is not none and shot.ending == :sank and shot.last_place().x < 11.0
}

test "a ball is stopped by the first obstacle that it touches, and that ends its chances" (
  number: HoleNumber,
  launch: Launch,
) {
  set_time_limit(120s)
  layout = hole(number).layout
  shot = calm_shot(layout, launch: launch)

  // A ball that lands is lifted to the surface, after its flight has been checked.
  for time in 0..(shot.knock?.time else shot.end()) {
    expect shot.place_at(time).z <= 0.0 or layout.obstacle_at(shot.place_at(time)) is none
  }

  if shot.knock is some(knock) {
    expect knock.obstacle.touches(knock.place)
    expect (knock.place - shot.place_at(knock.time - 1)).length() < 0.021
    expect outcome.judge(shot, 0) is not :made(_)
  }
}

type Decimeters = Int where -40 <= it <= 40
type Delay = Int where 0 <= it <= 5000
data Stir { splash: Splash, x: Decimeters, y: Decimeters, ago: Delay }

fn stirred(stirs: [Stir]) -> Pond {
  ripples = stirs.map(stir => {
    center = Spot { x: 9.0 + F64(stir.x) / 5.0, y: F64(stir.y) / 10.0 }
    Ripple { splash: stir.splash, center, born: -stir.ago }
  })

  Pond { ripples, breeze: 1.0 }
}

// This reads the path and the finished pond alone, as someone watching the picture would.
fn times_seen_to_touch(layout: Layout, shot: Shot) -> List<Time> {
  var times = List<Time>(), is_in_air = true
  for elapsed, place in shot.path {
    if layout.ground(place.spot()) != :water {
      is_in_air = true
      continue
    }

    gap = place.z - shot.wake.pond.surface(shot.start + elapsed).at(place.spot()).height
    expect gap >= 0.0
    time = shot.start + elapsed
    if is_in_air and gap == 0.0 and times.all(earlier => time - earlier > 20) { times.push(time) }
    is_in_air = gap > 0.0
  }

  times
}

test "each touch that can be seen is one contact, and every shot ends" (
  launch: Launch,
  stirs: [Stir; 4],
) {
  set_time_limit(120s)
  shot = Shot.played(short_pond, stirred(stirs), launch, 0)
  expect shot.contacts().map(contact => contact.time) == times_seen_to_touch(short_pond, shot)
  expect shot.ending is not none
  expect (shot.ending == :sank) == (shot.contacts().size == shot.skips() + 1)
  expect shot.wake.pond.ripples.size == 4 + shot.contacts().size
}

test "the forecast is the start of the shot" (launch: Launch, stirs: [Stir; 2]) {
  set_time_limit(120s)
  forecast = Shot.forecast(short_pond, stirred(stirs), launch, 0)
  shot = Shot.played(short_pond, stirred(stirs), launch, 0)
  expect forecast.path[..] == shot.path[..forecast.path.size]
  expect forecast.contacts().size >= min(shot.contacts().size, 1)
}

test "the forecast ends just after the second contact, or at an obstacle" {
  clear = Shot.forecast(long_pond, Pond {}, Launch { speed: 140 }, 0)
  expect clear.contacts().size == 2 and clear.end() == clear.contacts()[1].time + 200
  blocked =
    Shot.forecast(Layout { ..long_pond, obstacles: [:log(8.0, -3.0, 3.0)] }, Pond {}, Launch {}, 0)
  expect blocked.knock?.time == blocked.end()
}

fn height_over_water(shot: Shot, time: Time) -> F64 {
  place = shot.place_at(time)
  place.z - shot.wake.pond.surface(time).at(place.spot()).height
}

test "a hop of under a centimeter earns a skip" {
  launch = Launch { aim: 65, loft: 30, speed: 137, spin: 1500 }
  shot = shot_on(2, launch, time: 3500, pebble: Spot { x: 11.5, y: -3.5 })
  expect shot.ending == :holed and shot.skips() == 7

  var low_hops = 0
  for i in 1..7 {
    (from, to) = (shot.contacts()[i - 1].time, shot.contacts()[i].time)
    heights = List.filled_by(to - from, elapsed => height_over_water(shot, from + elapsed))
    if heights.all(height => height < 0.01) { low_hops += 1 }
  }

  expect low_hops == 2
}

// The longest after its latest contact that the ball is ever on the water, in milliseconds.
fn longest_ride(shot: Shot) -> Int {
  var longest = 0
  for time in shot.start..=shot.end() {
    is_over_water = shot.layout.ground(shot.place_at(time).spot()) == :water
    if is_over_water and height_over_water(shot, time) <= 0.0 {
      latest = shot.contacts().last_where(contact => contact.time <= time)
        else panic("a touch made no contact")
      longest = max(longest, time - latest.time)
    }
  }

  longest
}

test "a ball that skims a wave leaves the water after each skip" {
  (pebble, launch) = (Spot { x: 16.0, y: -2.0 }, Launch { loft: 10, speed: 130, spin: 1000 })
  shot = shot_on(1, launch, time: 1600, pebble: pebble)
  expect longest_ride(shot) <= 20
  expect shot.ending == :sank and shot.skips() == 10

  // Few shots are caught up by a wave, so this meets every part of one.
  for time in 700..5000 by 20 {
    expect longest_ride(shot_on(1, launch, time: time, pebble: pebble)) <= 20
  }
}

test "no ball surfs along on one splash's waves" (launch: Launch, stir: Stir) {
  set_time_limit(120s)
  expect longest_ride(Shot.played(short_pond, stirred([stir]), launch, 0)) <= 20
}

test "waves that pile up can outrun a ball, and draw its contact out" {
  var play = Play(hole(1))
  for x in [10.0, 8.7, 7.4] {
    play.throw_pebble(Spot { x })
    play.advance(700)
  }

  launch = Launch { loft: 41, speed: 101, spin: 4700 }
  expect longest_ride(Shot.played(hole(1).layout, play.pond, launch, 3900)) == 26
}
