// What's written over the pond: the hole, the skips so far and how the last shot ended.
import icons { Icon }
import ./course { hole_count }
import ./game
import ./scorecard { StarRow }
import ./sounds
import ./words

pub view HoleTitle() {
  <hgroup class="hole glass">
    <h1>"Skip It to the Green"</h1>
    <h2>"{game.number}. {game.play.hole.name}"</h2>
    if game.has_caddie {
      <p><b>"Caddie: "</b>{game.play.hole.tip.advice}</p>
    } else {
      <p>{game.play.hole.lesson}</p>
    }
  </hgroup>
}

pub view SkipCount() {
  live needed = game.play.hole.skips_needed
  live skips = game.play.shot?.skips_by(game.play.now) else 0

  <div class="skips glass">
    <span class="pips" aria-hidden="true">
      for i in 0..max(@needed, @skips) {
        <i class.lit={i < @skips} class.spare={i >= @needed}></i>
      }
    </span>
    <span id="skip-count">"{@skips.with_noun("skip", "skips")}, {@needed} needed"</span>
  </div>
}

pub view Report() {
  live outcome = game.play.outcome()

  <div class="report" role="status">
    if @outcome is some(ended) and game.play.shot is some(shot) {
      <div class="result glass" class.made={ended is :made(_)} class.brief={game.is_lining_up}>
        <div>
          if ended is :made(stars) { <StarRow count={stars}/> }
          <h3>{words.headline(shot, ended)}</h3>
          <p>{words.detail(shot, ended, game.play.hole)}</p>
        </div>
        <div class="choices">
          if ended is :made(_) {
            <button class="gold" on.click={game.go_on()}>
              if game.number < hole_count { "Next hole" } else { "See your card" }
            </button>
          }
          if game.can_replay {
            <button on.click={game.open_replay()}><Icon name={icons.zoom_in}/>"Replay"</button>
          }
        </div>
      </div>
    }
  </div>
}

pub view Menu() {
  <nav class="menu" aria-label="Game">
    <button class="glass" on.click={game.open_panel(:scorecard)}>
      <Icon name={icons.flag}/>
      "Holes"
    </button>
    <button
      class="glass icon"
      aria-label={if sounds.is_muted { "Turn sound on" } else { "Turn sound off" }}
      on.click={sounds.toggle()}
    >
      <Icon name={if sounds.is_muted { icons.volume_x } else { icons.volume_2 }}/>
    </button>
    <button class="glass icon" aria-label="How to play" on.click={game.open_panel(:help)}>
      <Icon name={icons.circle_help}/>
    </button>
  </nav>
}

pub view CaddieCall() {
  <div class="call" role="status">
    if not game.play.is_ball_out() and game.caddie_call is some(call) {
      <span class="glass {call.name}">{call.text}</span>
    }
  </div>
}
