// The keyboard.
import widgets/shortcuts { Command }
import ./state/game
import ./state/panels
import ./state/setup
import ./vector { Spot }

pub type Order =
  | aim(right: Int, up: Int)
  | move_pebble(Spot)
  | throw
  | replay
  | try_again
  | caddie
  | help
  | cancel

pub const commands: List<Command<Order>> = [
  Command { id: :aim(-5, 0), label: "Aim left", keys: "left" },
  Command { id: :aim(5, 0), label: "Aim right", keys: "right" },
  Command { id: :aim(0, 5), label: "More loft", keys: "up" },
  Command { id: :aim(0, -5), label: "Less loft", keys: "down" },
  Command { id: :move_pebble(Spot { y: 0.5 }), label: "Pebble to the left", keys: "a" },
  Command { id: :move_pebble(Spot { y: -0.5 }), label: "Pebble to the right", keys: "d" },
  Command { id: :move_pebble(Spot { x: 0.5 }), label: "Pebble farther", keys: "w" },
  Command { id: :move_pebble(Spot { x: -0.5 }), label: "Pebble nearer", keys: "s" },
  Command { id: :throw, label: "Throw the pebble", keys: "p" },
  Command { id: :replay, label: "Replay the last shot", keys: "r" },
  Command { id: :try_again, label: "Try again, or let it run", keys: "t" },
  Command { id: :caddie, label: "Call or dismiss the caddie", keys: "c" },
  Command { id: :help, label: "How to play", keys: "?" },
  Command { id: :cancel, label: "Call off the swing", keys: "escape" },
]

var listener = shortcuts.Listener()

// Space is held, so it isn't an ordinary shortcut. It swings even while a button has the focus.
pub fn press(event: KeyEvent) {
  if event.key == " " {
    event.prevent_default()
    if not event.repeat { setup.begin_backswing() }
  } else if @listener.press(event, commands) is some(order) {
    // A T that's held would let the water go as soon as it had brought it back.
    if not (order == :try_again and event.repeat) { obey(order) }
  }
}

pub fn release(event: KeyEvent) {
  if event.key == " " and panels.shown is none {
    event.prevent_default()
    setup.release_backswing()
  }
}

fn obey(order: Order) {
  match order {
    :aim(right, up) => setup.nudge_launch(right, up)
    :move_pebble(step) => setup.nudge_pebble_target(step)
    :throw => game.throw_pebble()
    :replay => panels.open_replay()
    :try_again => if game.play.is_waiting { game.let_run() } else { game.try_again() }
    :caddie => setup.toggle_caddie()
    :help => panels.open(:help)
    :cancel => setup.cancel_backswing()
  }
}
