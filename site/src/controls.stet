// The sliders and buttons below the pond.
import icons { Icon }
import ./launch { Launch }
import ./state/game
import ./state/rounds
import ./state/setup
import ./words

fn tenths(count: Int) -> F64 { F64(count) / 10.0 }

fn aim_text(aim: Int) -> Text {
  if aim == 0 { return "straight" }
  "{words.degrees(tenths(aim.abs()))} {if aim < 0 { "left" } else { "right" }}"
}

pub view Controls() {
  live set = setup.next_launch

  <section class="controls" aria-label="Your shot">
    <div class="sliders">
      <Slider
        name="Aim"
        shown={aim_text(@set.aim)}
        amount={@set.aim}
        least={-launch.widest_aim}
        most={launch.widest_aim}
        on.slide={setup.set_launch(Launch { ..@set, aim: value })}
      />
      <Slider
        name="Loft"
        shown={words.degrees(tenths(@set.loft))}
        amount={@set.loft}
        least={0}
        most={launch.highest_loft}
        on.slide={setup.set_launch(Launch { ..@set, loft: value })}
      />
      <Slider
        name="Speed"
        shown={words.pace(tenths(@set.speed))}
        amount={@set.speed}
        least={launch.least_speed}
        most={launch.most_speed}
        on.slide={setup.set_launch(Launch { ..@set, speed: value })}
      />
      <Slider
        name="Backspin"
        shown="{@set.spin.with_commas()} rpm"
        amount={@set.spin}
        least={launch.least_spin}
        most={launch.most_spin}
        step={100}
        on.slide={setup.set_launch(Launch { ..@set, spin: value })}
      />
    </div>
    <div class="actions">
      if rounds.hole_score is some(score) {
        <button id="pick-up" aria-disabled={not game.can_swing} on.click={rounds.pick_up()}>
          <Icon name={icons.hand}/>
          "Pick up"
          if not rounds.has_hole_ended { <small>"scores {score.limit()}"</small> }
        </button>
      }
      <button
        id="caddie"
        aria-pressed={setup.has_caddie}
        aria-disabled={rounds.has_hole_ended and not setup.has_caddie}
        on.click={setup.toggle_caddie()}
      >
        <Icon name={icons.lightbulb}/>
        "Caddie"
        <Price strokes={rounds.hole_score?.caddie_price() else 0}/>
      </button>
      <button
        id="throw"
        aria-disabled={rounds.has_hole_ended or not game.play.can_throw()}
        on.click={game.throw_pebble()}
      >
        <Icon name={icons.waves}/>
        if game.play.hole.has_pebbles { "Throw pebble" } else { "No pebbles" }
        <Price strokes={rounds.hole_score?.pebble_price() else 0}/>
      </button>
      <SwingButton/>
    </div>
  </section>
}

view Price(strokes: Int) {
  if strokes > 0 { <small>"+{strokes.with_noun("stroke", "strokes")}"</small> }
}

view Slider(
  name: Str,
  shown: Str,
  amount: Int,
  least: Int,
  most: Int,
  step: Int = 1,
  on.slide: Int,
) {
  <label class="slider">
    <span>{name} <b>{shown}</b></span>
    <input
      type="range"
      aria-label={name}
      aria-valuetext={shown}
      min={least}
      max={most}
      step={step}
      value={amount}
      on.input={on.slide(value)}
      on.keydown={if event.key.starts_with("Arrow") { event.stop_propagation() }}
    />
  </label>
}

fn is_inside(event: PointerEvent) -> Bool {
  0.0 <= event.x <= event.width and 0.0 <= event.y <= event.height
}

// A long touch ends with no click, so it's the release that hits the ball, unless it comes outside
// the button. The empty move handler keeps the pointer until then. A click with no count is a
// key's.
view SwingButton() {
  <button
    class="swing gold"
    class.held={setup.backswing is not none}
    aria-label="Swing"
    aria-disabled={not game.can_swing}
    on.pointerdown={if event.button == 0 { setup.begin_backswing() }}
    on.pointermove={}
    on.pointerup={
      if is_inside(event) { setup.release_backswing() } else { setup.cancel_backswing() }
    }
    on.pointercancel={setup.cancel_backswing()}
    on.contextmenu={event.prevent_default()}
    on.click={if event.click_count == 0 { game.swing() }}
  >
    "Swing"
    <small>
      if setup.backswing is none { "hold to slow time" } else { "let go to hit" }
    </small>
  </button>
}
