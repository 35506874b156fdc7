// What's written over the pond: the hole, the skips so far and how the last shot ended.
import icons { Icon }
import widgets/dialog
import ./course { hole_count }
import ./outcome { Outcome }
import ./round { Round }
import ./score { Score }
import ./scorecard { StarRow }
import ./sounds
import ./state/game
import ./state/panels
import ./state/rounds
import ./state/setup
import ./words

type Due = score(Score) | waiting | shot(Outcome)

// The report that's over the pond, which the notes repeat.
live due_report: Due? = if rounds.has_hole_ended and rounds.hole_score is some(score) {
  :score(score)
} else if game.play.is_waiting {
  :waiting
} else if game.play.outcome() is some(ended) {
  :shot(ended)
} else {
  none
}

pub view HoleTitle() {
  <div class="hole glass">
    <hgroup>
      <h1>"Skip It to the Green"</h1>
      <h2>"{game.number}. {game.play.hole.name}"</h2>
    </hgroup>
    if rounds.current is some(round) {
      <Standing round={round}/>
    } else if rounds.can_resume {
      <button class="gold" on.click={rounds.catch_up()}>"Resume round"</button>
    } else {
      <button class="gold" on.click={rounds.start()}>"Play a round"</button>
    }
    if setup.has_caddie { <Advice/> } else { <p>{game.play.hole.lesson}</p> }
    <Unfold label={if setup.has_caddie { "Show the caddie's advice" } else { "Show the lesson" }}/>
  </div>
}

view Advice() {
  <p><b>"Caddie: "</b>{game.play.hole.tip.advice}</p>
}

// Where room is short, the style sheet shows this in place of the sentence beside it.
view Unfold(label: Str) {
  <button class="unfold icon" aria-label={label} on.click={panels.open(:notes)}>
    <Icon name={icons.info}/>
  </button>
}

// All that can be folded away.
pub view Notes() {
  <dialog.Dialog class="notes dark" aria-label="Notes" on.close={panels.close()}>
    <header>
      <h2>"{game.number}. {game.play.hole.name}"</h2>
      <button on.click={panels.close()}>"Close"</button>
    </header>
    <p>{game.play.hole.lesson}</p>
    if setup.has_caddie { <Advice/> }
    match @due_report {
      some(:score(score)) => <ScoreSummary score={score}/>
      some(:shot(ended)) => <ShotSummary ended={ended}/>
      some(:waiting) | none => {}
    }
  </dialog.Dialog>
}

view Standing(round: Round) {
  live score = round.on(game.number)

  <dl class="standing" role="status">
    <div><dt>"Par"</dt><dd>"{@score.par}"</dd></div>
    <div><dt>"Strokes"</dt><dd>"{@score.total() else @score.strokes()}"</dd></div>
    <div><dt>"Total"</dt><dd>{words.against_par(round.over_par())}</dd></div>
  </dl>
}

pub view SkipCount() {
  live needed = game.play.hole.skips_needed
  live skips = game.play.shot?.skips_by(game.play.now) else 0

  <div class="skips glass">
    <span class="pips" aria-hidden="true">
      for i in 0..max(@needed, @skips) {
        <i class.lit={i < @skips} class.spare={i >= @needed}></i>
      }
    </span>
    <span id="skip-count">"{@skips.with_noun("skip", "skips")}, {@needed} needed"</span>
  </div>
}

pub view Report() {
  <div class="report" role="status">
    match @due_report {
      some(:score(score)) => <ScoreReport score={score}/>
      some(:waiting) => <Waiting/>
      some(:shot(ended)) => <ShotReport ended={ended}/>
      none => {}
    }
  </div>
}

view ShotReport(ended: Outcome) {
  <div
    class="result glass"
    class.made={ended is :made(_)}
    class.finishing={ended is :made(_)}
    class.brief={setup.is_lining_up}
  >
    <ShotSummary ended={ended}/>
    <Unfold label="Show the whole report"/>
    <Choices can_go_on={ended is :made(_)}/>
  </div>
}

view ShotSummary(ended: Outcome) {
  shot = game.play.shot else return

  <div class="summary">
    if ended is :made(stars) { <StarRow count={stars}/> }
    <h3>{words.headline(shot, ended)}</h3>
    <p>{words.detail(shot, ended, game.play.hole)}</p>
  </div>
}

view Waiting() {
  <div class="waiting glass">
    <div>
      <h3>"The water is waiting"</h3>
      if rounds.current is not none { <p>"Strokes still count."</p> }
    </div>
    <button on.click={game.let_run()}><Icon name={icons.play}/>"Let it run"</button>
  </div>
}

// This never shrinks, since there's no next shot to make way for.
view ScoreReport(score: Score) {
  <div class="result scored glass" class.made={score.end != :picked_up}>
    <ScoreSummary score={score}/>
    <Unfold label="Show the whole report"/>
    <Choices can_go_on={true}/>
  </div>
}

view ScoreSummary(score: Score) {
  <div class="summary">
    <h3>{words.score_name(score)}</h3>
    <p>{words.score_detail(score)}</p>
    if game.play.outcome() is some(ended) and game.play.shot is some(shot) {
      <p class="last-shot">
        if ended is :made(stars) { <StarRow count={stars}/> }
        <span>{words.headline(shot, ended)}</span>
      </p>
    }
  </div>
}

view Choices(can_go_on: Bool) {
  <div class="choices">
    if can_go_on {
      <button class="gold" on.click={game.go_on()}>
        if game.number < hole_count { "Next hole" } else { "See your card" }
      </button>
    }
    if game.can_try_again {
      <button on.click={game.try_again()}><Icon name={icons.rotate_ccw}/>"Try again"</button>
    }
    if panels.can_replay {
      <button on.click={panels.open_replay()}><Icon name={icons.zoom_in}/>"Replay"</button>
    }
  </div>
}

pub view Menu() {
  <nav class="menu" aria-label="Game">
    <button class="glass" on.click={panels.open(:scorecard)}>
      <Icon name={icons.flag}/>
      "Holes"
    </button>
    <button
      class="glass icon"
      aria-label={if sounds.is_muted { "Turn sound on" } else { "Turn sound off" }}
      on.click={sounds.toggle()}
    >
      <Icon name={if sounds.is_muted { icons.volume_x } else { icons.volume_2 }}/>
    </button>
    <button class="glass icon" aria-label="How to play" on.click={panels.open(:help)}>
      <Icon name={icons.circle_help}/>
    </button>
  </nav>
}

pub view CaddieCall() {
  <div class="call" role="status">
    if setup.caddie_call is some(call) {
      <span class="glass {call.name}">{call.text}</span>
    }
  </div>
}
