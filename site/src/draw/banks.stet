// The land in a picture that's seen from the side.
import ../layout { Layout }
import ../vector { Spot }

// A run of land, in pixels from the picture's left edge.
pub data Bank { left: F64, width: F64 }

// `spot_at` gives the place on the map that's shown this many pixels from the left edge.
pub fn across(layout: Layout, width: F64, spot_at: fn(F64) -> Spot) -> List<Bank> {
  var banks = List<Bank>(), left = 0.0
  while left < width {
    var right = left
    while right < width and layout.ground(spot_at(right + 0.5)) != :water { right += 1.0 }
    if right > left { banks.push(Bank { left, width: right - left }) }
    left = right + 1.0
  }

  banks
}

test "a line from behind the tee to the cup has the tee's land and the green's" {
  // A pixel is 10 cm, and the tee is at the twentieth.
  found = across(Layout { cup: Spot { x: 22.0 } }, 240.0, x => Spot { x: x / 10.0 - 2.0 })
  expect found == [Bank { left: 0.0, width: 33.0 }, Bank { left: 209.0, width: 31.0 }]
}
