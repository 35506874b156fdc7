const plain = Layout { cup: Spot { x: 22.0, y: 1.0 } }

expect plain.ground(Spot {}) == :rough
expect plain.ground(Spot { x: 2.0 }) == :water
expect plain.ground(Spot { x: 11.0, y: 7.0 }) == :rough
expect plain.ground(Spot { x: 18.8, y: 1.0 }) == :water
expect plain.ground(Spot { x: 19.0, y: 1.0 }) == :rough
expect plain.ground(Spot { x: 19.3, y: 1.0 }) == :green
expect plain.ground(Spot { x: 24.9, y: 1.0 }) == :rough

test "the shore that's drawn is where the water ends" {
  for degrees in 30..150 {
    for side in [1.0, -1.0] {
      outward = plain.shore(side * F64(degrees)) - plain.middle()
      expect plain.ground(plain.middle() + outward * 1.001) != :water
      inside = plain.middle() + outward * 0.999
      expect plain.ground(inside) == :water or inside.distance_to(plain.cup) < 3.11
    }
  }
}
