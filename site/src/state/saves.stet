// The progress that's kept in the browser: the stars, the rounds, and what to go back to.
import storage
import ../card { Card }
import ../course { HoleNumber }
import ../play { Play }
import ../score { Move }
import ../scorebook { Scorebook }
import ../shot { Shot }

live saved_card = storage.slot("card", Card())
pub live star_card = @saved_card.value

// The hole that the page opens on, in practice.
pub fn opening_hole() -> HoleNumber { @star_card.first_unfinished() else 1 }

pub fn record_stars(hole: HoleNumber, shot: Shot) {
  @saved_card.change(it => it.record(hole, shot))
}

live saved_book = storage.slot("rounds", Scorebook())
pub live book = @saved_book.value

// Each of these does what the scorebook's method does, to the newest book that any tab has saved.
pub fn start_round(may_discard: Bool) -> Bool { @saved_book.change(it => it.start(may_discard)) }
pub fn lose_ball() { @saved_book.change(it => it.lose_ball()) }

pub fn make(id: Size, move: Move, play: Play) -> Bool {
  @saved_book.change(it => it.make(id, move, play))
}

// A reload goes back to what this tab was playing, and a new tab to what was last chosen in any.
live in_round_here = storage.slot("in_round_here", false, area: :session)
live in_round = storage.slot("in_round", false)

pub fn was_in_round() -> Bool { @in_round_here.found else @in_round.value }

pub fn remember(is_in_round: Bool) {
  @in_round_here.set(is_in_round)
  @in_round.set(is_in_round)
}
