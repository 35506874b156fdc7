// The strokes on one hole of a round, and how that hole ends.
import json { Json }
import ./course { Par }
import ./play { Play }
import ./vector { Spot }

// `settle` is what happens when a ball stops or is lost. The others are the player's.
pub type Move = swing | throw(Spot) | call_caddie | pick_up | settle

pub type Putts = Int where 0 <= it <= 2
pub type End = putted(Putts) | picked_up
pub End is Json

const caddie_fee = 2
const most_over_par = 5

pub type Score {
  pub readonly par: Par,
  pub readonly swings: Size = 0,
  pub readonly paid_pebbles: Size = 0,
  pub readonly has_used_free_pebble: Bool = false,
  pub readonly has_paid_caddie: Bool = false,
  pub readonly end: End? = none,
}
  claim if @end is some(:putted(_)) { @swings > 0 }
  claim every method { follows(old self, self) }

pub Score is Json

// No stroke is given back, only a swing brings another free pebble, and an ended hole never
// changes.
pub spec fn follows(before: Score, after: Score) -> Bool {
  if before.end is not none { return after == before }
  after.par == before.par
    and after.swings >= before.swings
    and after.paid_pebbles >= before.paid_pebbles
    and (after.has_paid_caddie or not before.has_paid_caddie)
    and (after.has_used_free_pebble
      or not before.has_used_free_pebble
      or after.swings > before.swings)
}

pub fn Score.new(par: Par) -> Score { Score { par } }
pub fn Score.limit(self) -> Int { @par + most_over_par }

pub fn Score.for_caddie(self) -> Int {
  if @has_paid_caddie { caddie_fee } else { 0 }
}

pub fn Score.putts(self) -> Int {
  if @end is some(:putted(putts)) { putts } else { 0 }
}

// This may pass the limit.
pub fn Score.strokes(self) -> Int { @swings + @paid_pebbles + @for_caddie() + @putts() }

// What goes on the card, once the hole has ended.
pub fn Score.total(self) -> Int? {
  spec before_putts = @swings + @paid_pebbles + (if @has_paid_caddie { 2 } else { 0 })
  claim (result is none) == (@end is none)
  claim if @end is some(:putted(putts)) { result == min(before_putts + putts, @par + 5) }
  claim if @end == :picked_up { result == @par + 5 }
  claim if result is some(total) { 1 <= total <= @par + 5 }

  match try @end {
    :putted(_) => min(@strokes(), @limit())
    :picked_up => @limit()
  }
}

pub fn Score.over_par(self) -> Int? { (try @total()) - @par }

// These two are the prices that the buttons show.
pub fn Score.pebble_price(self) -> Int {
  if @end is none and @has_used_free_pebble { 1 } else { 0 }
}

pub fn Score.caddie_price(self) -> Int {
  if @end is none { caddie_fee - @for_caddie() } else { 0 }
}

// Charges for a move that's about to be made in `play`, or returns false if it mustn't be made.
pub fn Score.make(edit self, move: Move, play: Play) -> Bool {
  spec was = old self
  spec is_hit = result and move == :swing
  spec is_thrown = result and move is :throw(_)
  spec is_called = result and move == :call_caddie

  // What's allowed.
  spec can_play = was.end is none and was.strokes() < was.par + 5
  claim if was.end is not none { not result }
  claim if move == :swing { result == (can_play and not play.is_ball_out()) }
  claim if move is :throw(target) {
    result == (can_play and play.can_throw() and play.hole.layout.is_open_water(target))
  }

  claim if move == :call_caddie { result == (was.end is none) }

  // What it costs, which is just what its button showed.
  claim @swings == was.swings + (if is_hit { 1 } else { 0 })
  claim @paid_pebbles
    == was.paid_pebbles + (if is_thrown and was.has_used_free_pebble { 1 } else { 0 })
  claim @has_used_free_pebble == (is_thrown or (was.has_used_free_pebble and not is_hit))
  claim @has_paid_caddie == (is_called or was.has_paid_caddie)
  claim if is_thrown { @strokes() == was.strokes() + was.pebble_price() }
  claim if is_called { @strokes() == was.strokes() + was.caddie_price() }

  // How the hole ends, which is never while a ball is out.
  claim if was.end is none {
    if is_hit or play.is_ball_out() {
      @end is none
    } else if move == :settle and was.swings > 0 and play.outcome() is some(:made(stars)) {
      @end == :putted([2, 1, 0][stars - 1])
    } else if move == :pick_up or @strokes() >= @par + 5 {
      @end == :picked_up
    } else {
      @end is none
    }
  }

  if @end is not none { return false }
  is_allowed = @allows(move, play)
  if is_allowed { @apply(move, play) }
  is_ball_out = play.is_ball_out() or (is_allowed and move == :swing)
  if @end is none and not is_ball_out and @strokes() >= @limit() { @end = :picked_up }
  is_allowed
}

// An open hole can be at its limit with no ball in `play`, if its last was hit in another tab.
fn Score.allows(self, move: Move, play: Play) -> Bool {
  has_room = @strokes() < @limit()
  match move {
    :swing => has_room and not play.is_ball_out()
    :throw(target) => has_room and play.can_throw() and play.hole.layout.is_open_water(target)
    :call_caddie => true
    :pick_up | :settle => not play.is_ball_out()
  }
}

fn Score.apply(edit self, move: Move, play: Play) {
  require @end is none

  match move {
    :swing => (@swings, @has_used_free_pebble) = (@swings + 1, false)
    :throw(_) => if @has_used_free_pebble {
      @paid_pebbles += 1
    } else {
      @has_used_free_pebble = true
    }
    :call_caddie => @has_paid_caddie = true
    :pick_up => @end = :picked_up
    :settle => if @swings > 0 and play.outcome() is some(:made(stars)) { @end = :putted(3 - stars) }
  }
}
