// This tab's part in a round: joining it, moving through it, being charged, and leaving it.
import widgets/dialog
import ../course { HoleNumber, hole_count }
import ../score { Move }
import ./game
import ./panels
import ./saves

// These are all none in practice, which is where a tab is left if another starts a new round.
var joined_id: Size? = none
pub live current = if saves.book.latest?.id == @joined_id { saves.book.latest } else { none }
pub live hole_score = @current?.on(game.number)

pub live has_hole_ended = @hole_score?.total() is not none
pub live can_resume = @current is none and saves.book.has_unfinished()

pub action start() {
  skip if running

  if not saves.start_round(may_discard: false) {
    is_sure = await dialog.confirm(
      "Discard your unfinished round?",
      detail: "Your stars and your best round stay.",
      accept: "Discard it",
      decline: "Keep it",
      is_destructive: true,
    )
    if not is_sure { return }
    _ = saves.start_round(may_discard: true)
  }

  if saves.book.latest is some(fresh) { open_hole(fresh.id, 1) }
}

// Goes to wherever the latest round has got to. That's the same after a hole, practice or a reload,
// since another tab may have played on meanwhile.
pub fn catch_up() {
  saves.lose_ball()
  latest = saves.book.latest else return
  match latest.next_hole() {
    some(number) => open_hole(latest.id, number)
    none => open_final_card(latest.id)
  }
}

fn open_hole(id: Size, number: HoleNumber) {
  game.visit(number)
  @joined_id = id
  saves.remember(is_in_round: true)
}

// A tab that's already in the round keeps its pond behind the card.
fn open_final_card(id: Size) {
  if @current is none { game.visit(hole_count) }
  @joined_id = id
  saves.remember(is_in_round: false)
  panels.open(:scorecard)
}

task return_after_reload {
  if saves.was_in_round() { catch_up() }
}

pub fn leave() {
  if @current is not none { saves.lose_ball() }
  if saves.book.latest is not none { saves.remember(is_in_round: false) }
  @joined_id = none
}

// Charges the round for a move, and says whether it may be made. In practice, any move may.
pub fn charge(move: Move) -> Bool {
  round = @current else return true
  saves.make(round.id, move, game.play)
}

pub fn pick_up() { _ = charge(:pick_up) }
