test "a ball passes under a bough only if its top does" {
  bough = Obstacle.bough(10.0, 1.2)
  expect not bough.touches(Point { x: 10.0, z: 0.99 })
  expect bough.touches(Point { x: 10.0, z: 1.01 })
  expect not bough.touches(Point { x: 9.5, z: 2.0 })
  expect not bough.touches(Point { x: 10.0, y: -3.7, z: 2.0 })
}

test "a ball passes a log over it or beside it" {
  log = Obstacle.log(10.0, -2.0, 3.0)
  expect log.touches(Point { x: 10.0, z: 0.41 }) and log.touches(Point { x: 9.7, y: 2.9 })
  expect not log.touches(Point { x: 10.0, z: 0.43 })
  expect not log.touches(Point { x: 10.0, y: -2.1 })
}

test "a rock is a dome" {
  rock = Obstacle.rock(Spot { x: 10.0 }, 1.0, 1.5)
  expect rock.touches(Point { x: 10.0, y: 1.0 }) and rock.touches(Point { x: 10.0, z: 1.4 })
  expect not rock.touches(Point { x: 10.0, y: 1.0, z: 1.4 })
}

test "a log is round in a picture, and a knocked ball is kept from under it and from its ends" {
  log = Obstacle.log(10.0, -2.0, 3.0)
  span = log.span_at(Spot { x: 10.0 }) else panic("that's the log's middle")
  expect span.bottom.is_near(-0.06, 1e-9) and span.top.is_near(0.42, 1e-9)
  for ball in [Point { x: 9.67, z: -0.05 }, Point { x: 10.0, y: 3.05 }] {
    expect log.span_at(ball.spot()) is none and not log.touches(ball)
    expect log.clearing_height(ball.spot()) is some(height) and height > ball.z
  }
}

test "branches are in a picture and knock a ball, but aren't a solid" {
  (bough, ball) = (Obstacle.bough(10.0, 1.2), Point { x: 10.0, z: 2.0 })
  expect bough.span_at(ball.spot()) == Span { bottom: 1.2, top: 3.2 } and bough.touches(ball)
  expect bough.clearing_height(ball.spot()) is none
}
