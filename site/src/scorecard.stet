// The scorecard, which is also where a hole is chosen.
import fields
import extra/data_table
import widgets/dialog
import ./card
import ./course { HoleNumber, hole_count }
import ./game

data Line { hole: HoleNumber, name: Text, needed: Int, skips: Int, stars: Int }
Line is fields.Fields

pub view StarRow(count: Int) {
  <span class="stars" role="img" aria-label="{count} of 3 stars">
    for i in 0..3 { <i class.lit={i < count}>"★"</i> }
  </span>
}

pub view Scorecard() {
  live lines = card.hole_numbers().map(hole => Line {
    hole,
    name: "{hole}. {course.hole(hole).name}",
    needed: course.hole(hole).skips_needed,
    skips: game.scores.best(hole)?.skips else 0,
    stars: game.scores.stars_on(hole),
  })

  live columns = [
    data_table.column("name", "Hole", sortable: false),
    data_table.column("needed", "Needs", sortable: false, numeric: true),
    data_table.column("skips", "Most skips", sortable: false, numeric: true),
    data_table.column("stars", "Stars", sortable: false),
  ]
  live table = data_table.table(@lines, line => "{line.hole}", @columns)

  <dialog.Dialog class="scorecard dark" aria-label="Scorecard" on.close={game.close_panel()}>
    <header>
      <hgroup>
        <h2>
          if game.scores.first_unfinished() is none {
            "You've crossed all nine!"
          } else {
            "Scorecard"
          }
        </h2>
        <p>"{game.scores.stars()} of {hole_count * 3} stars. Choose any hole to play it."</p>
      </hgroup>
      <button on.click={game.close_panel()}>"Close"</button>
    </header>
    <data_table.Table table={@table} label="Holes" cards={false}>
      view cell(line, field) {
        match field {
          "name" => <button
            class="link"
            aria-current={line.hole == game.number}
            on.click={game.go_to(line.hole)}
          >
            {line.name}
          </button>
          "needed" => "{line.needed}"
          "skips" => if line.stars == 0 { "–" } else { "{line.skips}" }
          else => <StarRow count={line.stars}/>
        }
      }
    </data_table.Table>
  </dialog.Dialog>
}
