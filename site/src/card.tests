import ./launch { Launch }
import ./water { Pond }

fn on_first_hole(launch: Launch) -> Shot { Shot.played(course.hole(1).layout, Pond {}, launch, 0) }

test "the card keeps the most stars and the most skips of the shots that counted" {
  var card = Card()
  card.record(1, on_first_hole(Launch { speed: 125 }))
  expect card.best(1) is none and card.first_unfinished() == 1
  card.record(1, on_first_hole(Launch { aim: -23, speed: 137 }))
  expect card.best(1) == Best { stars: 3, skips: 5 }
  card.record(1, on_first_hole(Launch { aim: 20, speed: 160, spin: 4000 }))
  expect card.best(1) == Best { stars: 3, skips: 5 }
  expect card.stars() == 3 and card.first_unfinished() == 2
}

test "a ball that was holed on one hole earns nothing on another" {
  var card = Card()
  card.record(3, on_first_hole(Launch { aim: -23, speed: 137 }))
  expect card.stars() == 0
}
