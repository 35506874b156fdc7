// The scorecard, which has the best that the player has done on each hole.
import json { Json }
import ./course { HoleNumber, hole_count }
import ./outcome { Stars }
import ./shot { Shot }

// The most stars and the most skips may come from different shots, but both from ones that counted.
pub data Best { stars: Stars, skips: Int }
pub Best is Json

pub type Card { bests: Map<Int, Best> = Map() }
  // Nothing ever costs a star.
  claim every method {
    every number: Int { @stars_on(number) >= (old self).stars_on(number) }
  }

pub Card is Json

pub fn Card.new() -> Card { Card {} }
pub fn Card.best(self, number: Int) -> Best? { @bests.get(number) }
pub fn Card.stars_on(self, number: Int) -> Int { @best(number)?.stars else 0 }

pub fn hole_numbers() -> List<HoleNumber> { List.filled_by(hole_count, i => i + 1) }

pub fn Card.stars(self) -> Int { hole_numbers().sum(number => @stars_on(number)) }

pub fn Card.first_unfinished(self) -> HoleNumber? {
  hole_numbers().first_where(number => @best(number) is none)
}

// The card judges the shot itself, so no caller can give it a score that wasn't earned.
pub fn Card.record(edit self, number: HoleNumber, shot: Shot) {
  spec played = course.hole(number)
  spec earned = outcome.judge(shot, played.skips_needed)
  claim if shot.skips() < played.skips_needed or shot.ending == :sank { identical(self, old self) }
  claim if shot.layout == played.layout and earned is :made(stars) {
    @stars_on(number) == max(stars, old @stars_on(number))
      and @best(number)?.skips == max(shot.skips(), (old self).best(number)?.skips else 0)
  } else {
    identical(self, old self)
  }

  claim every other: Int { other == number or @best(other) == (old self).best(other) }

  hole = course.hole(number)
  if shot.layout != hole.layout { return }
  :made(stars) = outcome.judge(shot, hole.skips_needed) else return
  before = @best(number) else Best { stars, skips: 0 }
  @bests[number] = Best { stars: max(stars, before.stars), skips: max(shot.skips(), before.skips) }
}
