const plain = Layout { cup: Spot { x: 22.0, y: 1.0 } }

expect plain.ground(Spot {}) == :rough
expect plain.ground(Spot { x: 2.0 }) == :water
expect plain.ground(Spot { x: 11.0, y: 7.0 }) == :rough
expect plain.ground(Spot { x: 18.8, y: 1.0 }) == :water
expect plain.ground(Spot { x: 19.0, y: 1.0 }) == :rough
expect plain.ground(Spot { x: 19.3, y: 1.0 }) == :green
expect plain.ground(Spot { x: 24.9, y: 1.0 }) == :rough

test "the shore that's drawn is where the water ends" {
  for degrees in 30..150 {
    for side in [1.0, -1.0] {
      outward = plain.shore(side * F64(degrees)) - plain.middle()
      expect plain.ground(plain.middle() + outward * 1.001) != :water
      inside = plain.middle() + outward * 0.999
      expect plain.ground(inside) == :water or inside.distance_to(plain.cup) < 3.11
    }
  }
}

test "a ball passes under a bough only if its top does" {
  bough = Obstacle.bough(10.0, 1.2)
  expect not bough.touches(Point { x: 10.0, z: 0.99 })
  expect bough.touches(Point { x: 10.0, z: 1.01 })
  expect not bough.touches(Point { x: 9.5, z: 2.0 })
  expect not bough.touches(Point { x: 10.0, y: -3.7, z: 2.0 })
}

test "a ball passes a log over it or beside it" {
  log = Obstacle.log(10.0, -2.0, 3.0)
  expect log.touches(Point { x: 10.0, z: 0.41 }) and log.touches(Point { x: 9.7, y: 2.9 })
  expect not log.touches(Point { x: 10.0, z: 0.43 })
  expect not log.touches(Point { x: 10.0, y: -2.1 })
}

test "a rock is a dome" {
  rock = Obstacle.rock(Spot { x: 10.0 }, 1.0, 1.5)
  expect rock.touches(Point { x: 10.0, y: 1.0 }) and rock.touches(Point { x: 10.0, z: 1.4 })
  expect not rock.touches(Point { x: 10.0, y: 1.0, z: 1.4 })
}
