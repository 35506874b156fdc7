// The scorecard, which is also where a hole is chosen.
import fields
import extra/data_table
import widgets/dialog
import ./card
import ./course { HoleNumber, hole_count }
import ./round { Round }
import ./state/game
import ./state/panels
import ./state/rounds
import ./state/saves
import ./words

data Line { hole: HoleNumber, name: Text, needed: Int, skips: Int, stars: Int, par: Int }
Line is fields.Fields

pub view StarRow(count: Int) {
  <span class="stars" role="img" aria-label="{count} of 3 stars">
    for i in 0..3 { <i class.lit={i < count}>"★"</i> }
  </span>
}

pub view Scorecard() {
  live lines = card.hole_numbers().map(hole => Line {
    hole,
    name: "{hole}. {course.hole(hole).name}",
    needed: course.hole(hole).skips_needed,
    skips: saves.star_card.best(hole)?.skips else 0,
    stars: saves.star_card.stars_on(hole),
    par: course.hole(hole).par,
  })

  live columns = [
    data_table.column("name", "Hole", sortable: false),
    data_table.column("needed", "Needs", sortable: false, numeric: true),
    data_table.column("skips", "Most skips", sortable: false, numeric: true),
    data_table.column("stars", "Stars", sortable: false),
    data_table.column("par", "Par", sortable: false, numeric: true),
    data_table.column("score", "Score", sortable: false, numeric: true, has_data: false),
    data_table.column("best", "Best", sortable: false, numeric: true, has_data: false),
  ]
  live table = data_table.table(@lines, line => "{line.hole}", @columns)

  <dialog.Dialog class="scorecard dark" aria-label="Scorecard" on.close={panels.close()}>
    <header>
      <hgroup>
        <h2>
          if rounds.current is some(played) and played.is_finished() {
            if saves.book.is_latest_best() { "A new best round!" } else { "Round finished" }
          } else if saves.star_card.first_unfinished() is none {
            "You've crossed all nine!"
          } else {
            "Scorecard"
          }
        </h2>
        <p>"{saves.star_card.stars()} of {hole_count * 3} stars. Choose any hole to play it."</p>
      </hgroup>
      <button on.click={panels.close()}>"Close"</button>
    </header>
    <div class="rounds">
      <dl class="totals">
        <div><dt>"Par"</dt><dd>"{@lines.sum(line => line.par)}"</dd></div>
        if saves.book.latest is some(latest) {
          <div>
            <dt>
              if latest.is_finished() {
                "Total"
              } else {
                "After {latest.holes_ended().with_noun("hole", "holes")}"
              }
            </dt>
            <dd>{total_text(latest)}</dd>
          </div>
        }
        <div><dt>"Best round"</dt><dd>{saves.book.best.map(total_text) else "None yet"}</dd></div>
      </dl>
      <div class="row">
        if rounds.can_resume {
          <button class="gold" on.click={rounds.catch_up()}>"Resume round"</button>
        }
        <button class.gold={not saves.book.has_unfinished()} on.click={rounds.start()}>
          "Play a round"
        </button>
      </div>
    </div>
    <data_table.Table table={@table} label="Holes" cards={false}>
      view cell(line, field) {
        match field {
          "name" => <button
            class="link"
            aria-current={line.hole == game.number}
            on.click={game.practice(line.hole)}
          >
            {line.name}
          </button>
          "needed" => "{line.needed}"
          "skips" => if line.stars == 0 { "–" } else { "{line.skips}" }
          "par" => "{line.par}"
          "score" => <Mark played={saves.book.latest} hole={line.hole}/>
          "best" => <Mark played={saves.book.best} hole={line.hole}/>
          else => <StarRow count={line.stars}/>
        }
      }
    </data_table.Table>
    <p class="legend">
      "A circle is under par, and a box is over. Choosing a hole is practice, and a round waits for you."
    </p>
  </dialog.Dialog>
}

fn total_text(played: Round) -> Text { "{played.total()} ({words.against_par(played.over_par())})" }

// One hole's score, with golf's own marks for under and over par.
view Mark(played: Round?, hole: HoleNumber) {
  if played?.on(hole) is some(score) and score.total() is some(total) {
    side = if total < score.par {
      "under par"
    } else if total > score.par {
      "over par"
    } else {
      "par"
    }
    <span
      class="mark"
      class.under={total < score.par}
      class.over={total > score.par}
      role="img"
      aria-label="{total}, {side}"
    >
      "{total}"
    </span>
  } else {
    "–"
  }
}
