// Steps that the tests of the rules share. None of them needs a page.
import ./course { HoleNumber, hole }
import ./launch { Launch }
import ./play { Play }
import ./shot { Shot }
import ./vector { Spot }

// A hole whose ball has stopped. Any pebble was thrown into the fresh pond, and the swing came at
// `time`.
pub fn hole_after(
  number: HoleNumber,
  launch: Launch,
  time: Size = 0,
  pebble: Spot? = none,
) -> Play {
  var play = Play(hole(number))
  if pebble is some(target) { play.throw_pebble(target) }
  play.advance(time)
  play.swing(launch)
  play.advance(9000)
  play
}

pub fn shot_on(number: HoleNumber, launch: Launch, time: Size = 0, pebble: Spot? = none) -> Shot {
  hole_after(number, launch, time: time, pebble: pebble).shot else panic("the ball was hit")
}

// What the caddie's advice has the player send into the water before the swing that counts.
pub type Opener = pebble | ball

pub table opener_on(number: HoleNumber) -> Opener? {
  3 or 5 or 7 or 9 => :pebble
  6                => :ball
  else             => none
}

// A hole on which the caddie's advice has been followed, after a pause, as far as that swing.
pub fn advised(number: HoleNumber, pause: Size) -> Play {
  var play = Play(hole(number))
  play.advance(pause)
  match opener_on(number) {
    some(:pebble) => play.throw_pebble(play.hole.tip.pebble)
    some(:ball) => play.swing(play.hole.tip.launch)
    none => {}
  }

  play
}
