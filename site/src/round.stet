// A round of nine holes, which are played in order.
import json { Json }
import ./course { HoleNumber, hole_count }
import ./play { Play }
import ./score { Move, Score }

// The id tells a round from those before it, one of which may still be open in another tab.
pub type Round { pub readonly id: Size, pub readonly scores: List<Score> }
  claim @scores.size == hole_count
  claim every method { follows(old self, self) }

pub Round is Json

pub spec fn follows(before: Round, after: Round) -> Bool {
  after.id == before.id
    and every i in 0..hole_count { score.follows(before.scores[i], after.scores[i]) }
}

pub fn Round.new(id: Size) -> Round {
  claim result.id == id
  claim every i in 0..9 { result.scores[i] == Score([3, 3, 4, 4, 4, 5, 3, 5, 5][i]) }

  Round { id, scores: List.filled_by(hole_count, i => Score(course.hole(i + 1).par)) }
}

pub fn Round.on(self, number: HoleNumber) -> Score { @scores[number - 1] }

// The first hole that hasn't ended.
pub fn Round.next_hole(self) -> HoleNumber? {
  claim (result is none) == every hole in @scores { hole.end is not none }
  claim if result is some(next) {
    @scores[next - 1].end is none and every i in 0..next - 1 { @scores[i].end is not none }
  }

  (try @scores.find_where(hole => hole.end is none)) + 1
}

pub fn Round.is_finished(self) -> Bool { @next_hole() is none }

// These count only the holes that have ended.
pub fn Round.holes_ended(self) -> Int { @scores.count(hole => hole.end is not none) }
pub fn Round.total(self) -> Int { @scores.sum(hole => hole.total() else 0) }
pub fn Round.over_par(self) -> Int { @scores.sum(hole => hole.over_par() else 0) }

// Only the next hole can be played, and only on that hole's own pond.
pub fn Round.make(edit self, move: Move, play: Play) -> Bool {
  spec was = old self
  claim every number: HoleNumber {
    if was.next_hole() != number or play.hole != course.hole(number) {
      @on(number) == was.on(number)
    }
  }

  // Unless it's picked up, a hole ends only by a shot that has stopped, with the skips it needs.
  claim every number: HoleNumber {
    if was.on(number).end is none and @on(number).end is some(:putted(_)) {
      play.shot is some(shot)
        and not play.is_ball_out()
        and shot.ending != :sank
        and shot.skips() >= course.hole(number).skips_needed
    }
  }

  number = @next_hole() else return false
  if play.hole != course.hole(number) { return false }
  @scores[number - 1].make(move, play)
}
