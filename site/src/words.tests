import ./launches
import ./play { Play }
import ./course { hole }
import ./launch { Launch }
import ./water { Pond }

test "the reason gives the figure that decided, and its limit" {
  expect reason(Impact { speed: 12.0, descent: 15.0, ramp: 6.0, spin: 3000.0 })
    == "It met the water at 21.0°, and its backspin allows only 19.0°."
  expect reason(Impact { speed: 12.0, descent: 15.0, ramp: -2.0, spin: 1000.0 })
    == "It met the water at 13.0°, within the 15.0° that its backspin allows, and 12.0 m/s was above the 5.5 that a skip needs."
}

test "a near miss isn't rounded up to its limit" {
  expect reason(Impact { speed: 5.48, descent: 7.0, spin: 1000.0 })
    == "It was down to 5.48 m/s, and a skip needs 5.50."
}

fn number_in(text: Str) -> F64 {
  text.replace("°", "").replace(" m/s", "").to_float() else panic("that isn't a figure")
}

// A gap between a figure and its limit, from a ten-thousandth to nearly one, or none at all.
data Gap { digits: Int, places: Int } where -99 <= digits <= 99 and 2 <= places <= 4

fn Gap.size(self) -> F64 { F64(@digits) / F64(10.pow(@places)) }

test "a figure reads as failing just when it fails" (slower: Gap, steeper: Gap, spin: launch.Spin) {
  limit = 13.0 + F64(spin) / 500.0
  shown =
    figures(Impact { speed: 5.5 - slower.size(), descent: limit + steeper.size(), spin: F64(spin) })
  expect (number_in(shown.speed) < 5.5) == (slower.digits > 0)
  expect (number_in(shown.angle) > number_in(shown.limit)) == (steeper.digits > 0)
  expect number_in(shown.speed).is_near(5.5 - slower.size(), 0.0501)
  expect number_in(shown.angle).is_near(limit + steeper.size(), 0.0501)
  expect number_in(shown.limit).is_near(limit, 0.0501)
}

test "a figure that passes has one decimal, and none has more than four" {
  expect figures(Impact { speed: 5.501, descent: 14.999, spin: 1000.0 })
    == Figures { speed: "5.5 m/s", angle: "15.0°", limit: "15.0°" }
  expect figures(Impact { speed: 5.499999, descent: 15.000001, spin: 1000.0 })
    == Figures { speed: "5.5000 m/s", angle: "15.0000°", limit: "15.0000°" }
}

expect [2.34, -0.04, -1.0].map(signed_degrees) == ["+2.3°", "0.0°", "−1.0°"]

fn told(number: course.HoleNumber, launch: Launch) -> Text {
  played = hole(number)
  shot = Shot.played(played.layout, Pond {}, launch, 0)
  result = outcome.judge(shot, played.skips_needed)
  "{headline(shot, result)} / {detail(shot, result, played)}"
}

expect told(1, Launch { speed: 200, loft: 160 })
  .starts_with("Hit the branches / That knocked it down. It met")

expect told(3, Launch {}).starts_with("Hit the log / ")

expect told(2, Launch { aim: 40, speed: 160, loft: 0 })
  == "That doesn't count / It got there with 4 of the 6 skips that this hole needs."

expect effect(Impact { speed: 12.0, descent: 9.0, bank: 4.0, spin: 1000.0 }) == "Skipped 5.2° right"

test "a ball that stops is measured from the cup" {
  launch = Launch { aim: 20, speed: 145 }
  rest = Shot.played(hole(1).layout, Pond {}, launch, 0).last_place()
  gap = (rest.x - 22.0).hypot(rest.y - 0.9)
  expect told(1, launch).ends_with("/ It stopped {gap.to_fixed(1)} m from the cup.")
}

// A hole of this par that was played on the first hole's pond, and ended with an ace.
fn holed_in(par: course.Par, swings: Int, has_caddie: Bool = false) -> Score {
  var score = Score(par), play = Play(course.hole(1))
  if has_caddie { expect score.make(:call_caddie, play) }
  for _ in 0..swings { expect score.make(:swing, play) }
  play.swing(launches.ace)
  play.advance(20_000)
  expect score.make(:settle, play)
  score
}

test "each score has its name" {
  expect List.filled_by(10, i => score_name(holed_in(5, i + 1)))
    == ["Hole in one", "−3", "Eagle", "Birdie", "Par", "Bogey", "Double bogey", "+3", "+4", "+5"]
  expect score_name(holed_in(3, 1)) == "Hole in one"
  expect score_name(holed_in(3, 1, has_caddie: true)) == "Par"
}
