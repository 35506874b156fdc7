type Decimeters = Int where -60 <= it <= 60
type Age = Int where 0 <= it <= 10_000

fn spot(x: Decimeters, y: Decimeters) -> Spot { Spot { x: F64(x) / 10.0, y: F64(y) / 10.0 } }

fn splashed(splash: Splash, center: Spot = Spot {}) -> Pond {
  Pond { ripples: [Ripple { splash, center, born: 0 }] }
}

test "a pond with no splash and no breeze is flat" (x: Decimeters, y: Decimeters, time: Age) {
  expect Pond {}.surface(time).at(spot(x, y)) == Water {}
}

test "a pebble's wave reaches 3 m after 1.6 seconds, and rises first" {
  pond = splashed(:pebble)
  expect pond.surface(1600).at(Spot { x: 3.0 }) == Water {}
  water = pond.surface(1800).at(Spot { x: 3.0 })
  expect water.height > 0.01 and water.slope.x < 0.0
}

test "a ripple is nothing before its splash or after its life" (splash: Splash, x: Decimeters) {
  for time in [-500, 0, splash.life, splash.life + 500] {
    expect splashed(splash).surface(time).at(spot(x, 0)) == Water {}
  }
}

test "the slope is that of the heights" (splash: Splash, x: Decimeters, y: Decimeters, time: Age) {
  springs: List<Spring> = [Spring { center: Spot { x: 2.0, y: 1.0 }, period: 3000 }]
  surface = Pond { ..splashed(splash), springs, breeze: 1.0 }.surface(time)
  here = spot(x, y)
  for step in [Spot { x: 1e-6 }, Spot { y: 1e-6 }] {
    rise = surface.at(here + step).height - surface.at(here - step).height
    expect (rise / 2.0).is_near(surface.at(here).slope.dot(step), 1e-10)
  }
}

test "crossing waves add up" (x: Decimeters, y: Decimeters, time: Age) {
  (first, second) = (splashed(:pebble), splashed(:plunge, center: Spot { x: 1.5 }))
  both = Pond { ripples: first.ripples + second.ripples }
  apart = [first, second].map(pond => pond.surface(time).at(spot(x, y)).height)
  expect both.surface(time).at(spot(x, y)).height.is_near(apart[0] + apart[1], 1e-12)
}

test "a spring repeats itself in each period" (x: Decimeters, time: Age) {
  pond = Pond { springs: [Spring { center: Spot {}, period: 3000 }] }
  expect pond.surface(time).at(spot(x, 5)) == pond.surface(time + 3000).at(spot(x, 5))
  expect pond.surface(1500).at(spot(10, 0)) != Water {}
}

test "the water never jumps, even as a splash starts or a spring wells up again" {
  set_time_limit(120s)
  springs: List<Spring> = [Spring { center: Spot {}, period: each(2500, 4000) }]
  pond = Pond { ..splashed(each(Splash.all)), springs, breeze: 1.0 }
  for x in [3, 20, 55] {
    heights = List.filled_by(10_000, i => pond.surface(i - 500).at(spot(x, 0)).height)
    for i in 1..heights.size { expect heights[i].is_near(heights[i - 1], 0.002) }
  }
}

test "settling drops only what can't be seen again" (now: Age, later: Age, x: Decimeters) {
  pond = Pond { ripples: splashed(:skip).ripples + splashed(:pebble).ripples }
  var settled = copy pond
  settled.settle(now)
  expect settled.ripples.size == (if now < 5500 { 2 } else if now < 9000 { 1 } else { 0 })
  expect settled.surface(now + later).at(spot(x, 0)) == pond.surface(now + later).at(spot(x, 0))
}

test "the quick sine is within a thousandth of the real one" (thousandths: i16) {
  turns = F64(thousandths) / 1000.0
  expect sine(turns).is_near((turns * tau).sin(), 0.001)
}
