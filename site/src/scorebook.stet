// The latest round and the best. They're saved as one, so that no round ends without being
// compared.
import json { Json }
import ./course
import ./play { Play }
import ./round { Round }
import ./score { Move }

pub type Scorebook { pub readonly latest: Round? = none, pub readonly best: Round? = none }
  claim if @best is some(best) { best.is_finished() }
  // The best round never gets worse, and a tie keeps the earlier.
  claim every method {
    if old @best is some(before) {
      @best is some(after) and (after == before or after.total() < before.total())
    }
  }
  // Only a new round takes back what has been played.
  claim every method except [start] {
    if old @latest is some(before) { @latest is some(after) and round.follows(before, after) }
  }

pub Scorebook is Json

pub fn Scorebook.new() -> Scorebook { Scorebook {} }

pub fn Scorebook.has_unfinished(self) -> Bool {
  @latest is some(latest) and not latest.is_finished()
}

pub fn Scorebook.is_latest_best(self) -> Bool { @best is some(best) and @latest?.id == best.id }

// Returns false if that would discard an unfinished round without leave.
pub fn Scorebook.start(edit self, may_discard: Bool) -> Bool {
  claim result == (may_discard or not old @has_unfinished())
  claim if not result { self == old self }
  claim if result {
    @latest is some(fresh) and fresh.id > ((old @latest)?.id else 0)
  }

  claim @best == old @best

  if @has_unfinished() and not may_discard { return false }
  @latest = Round((@latest?.id else 0) + 1)
  true
}

// Charges the round that has this id for a move, or returns false if the move mustn't be made.
pub fn Scorebook.make(edit self, id: Size, move: Move, play: Play) -> Bool {
  claim if (old @latest)?.id != id { not result and self == old self }
  claim if @latest is some(latest) and latest.is_finished() and old @has_unfinished() {
    @best
      == if old @best is some(before) and before.total() <= latest.total() {
        old @best
      } else {
        @latest
      }
  } else {
    @best == old @best
  }

  var latest = @latest else return false
  if latest.id != id or latest.is_finished() { return false }
  is_allowed = latest.make(move, play)
  if latest.is_finished() and beats(latest, @best) { @best = latest }
  @latest = latest
  is_allowed
}

fn beats(finished: Round, best: Round?) -> Bool {
  finished.total() < (best else return true).total()
}

// A ball that was out finishes nothing, so a hole that's at its limit is picked up.
pub fn Scorebook.lose_ball(edit self) {
  latest = @latest else return
  number = latest.next_hole() else return
  _ = @make(latest.id, :settle, Play(course.hole(number)))
}
