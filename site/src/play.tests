import ./course { hole }
import ./swings { hole_after }

const open_water = Spot { x: 6.5, y: 0.5 }

test "the outcome is hidden, and nothing else can be hit or thrown, while the ball is out" {
  var play = Play(hole(1))
  play.swing(Launch { speed: 100 })
  play.advance(300)
  ripples = play.pond.ripples.size
  play.swing(Launch {})
  play.throw_pebble(open_water)
  expect play.shot?.start == 0 and play.pond.ripples.size == ripples and play.outcome() is none
  play.advance(3000)
  expect play.outcome() == some(:sank)
}

test "pebbles go one at a time, and only into open water" {
  var play = Play(hole(3))
  for target in [Spot { x: 10.5 }, Spot { x: 22.0 }, open_water, open_water] {
    play.throw_pebble(target)
  }

  expect play.pond.ripples == [Ripple { splash: :pebble, center: open_water, born: 700 }]
  play.advance(700)
  play.throw_pebble(open_water)
  expect play.pond.ripples.size == 2
}

test "a hole with no pebbles takes none" {
  var play = Play(hole(6))
  play.throw_pebble(open_water)
  expect play.pond.ripples.is_empty()
}

test "a sunk ball raises the ramp for the next, until its waves die" {
  var play = Play(hole(6))
  launch = hole(6).tip.launch
  expect not play.would_make(launch)
  play.swing(launch)
  play.advance(4540)
  expect play.forecast(launch).contacts()[0].impact().ramp > 2.0 and play.would_make(launch)
  play.advance(9000)
  expect not play.would_make(launch)
}

type Pause = Int where 0 <= it <= 6000
type Move = swing(Launch) | throw | wait(Pause)
type Moves = List<Move> where it.size <= 10

test "the pond is that of a model which never forgets a splash" (moves: Moves) {
  set_time_limit(120s)

  // This hole has both a spring and pebbles.
  var play = Play(hole(8)), model = hole(8).pond()
  for move in moves {
    match move {
      :swing(launch) => {
        if not play.is_ball_out() {
          model = Shot.played(hole(8).layout, model, launch, play.now).wake.pond
        }

        play.swing(launch)
      }
      :throw => {
        if play.can_throw() {
          model.ripples.push(Ripple { splash: :pebble, center: open_water, born: play.now + 700 })
        }

        play.throw_pebble(open_water)
      }
      :wait(pause) => play.advance(pause)
    }

    for later in [0, 900] {
      expect play.pond.surface(play.now + later) == model.surface(play.now + later)
    }
  }
}

test "the spring is still there for a second ball" {
  var play = Play(hole(4))
  for _ in 0..2 {
    play.swing(Launch {})
    play.advance(12_000)
  }

  expect play.pond.surface(play.now) == hole(4).pond().surface(play.now)
}

test "a ball that's too slow to skip sinks, however low its last hop was" {
  launch = Launch { aim: 45, loft: 45, speed: 129, spin: 1000 }
  play = hole_after(2, launch, time: 1000, pebble: Spot { x: 18.0, y: 0.5 })
  expect play.outcome() == some(:sank) and play.shot?.contacts().last()?.verdict() == :too_slow
}

test "a low hop over a wave ends in a skip that counts" {
  launch = Launch { aim: -15, loft: 45, speed: 154, spin: 3000 }
  expect hole_after(1, launch, time: 2600, pebble: Spot { x: 9.0, y: -0.5 }).outcome()
    is some(:made(_))
}

test "a shot that's taken back finds its waves again, long after they've died and been dropped" {
  var play = Play(hole(3))
  play.throw_pebble(open_water)
  play.advance(1800)
  play.swing(hole(3).tip.launch)
  first = play.shot
  for _ in 0..3 {
    play.advance(60_000)
    play.throw_pebble(open_water)
    play.take_back()
    play.advance(5000)
    expect play.now == 1800 and play.shot is none
    expect play.pond.ripples == [Ripple { splash: :pebble, center: open_water, born: 700 }]
    play.swing(hole(3).tip.launch)
    expect play.shot == first
  }
}

// This keeps every move that stands, and taking a shot back cuts the list at its swing.
data Diary { moves: List<Move> = [], can_take_back: Bool = false, is_waiting: Bool = false }

// Plays the moves from a fresh pond, and never takes anything back.
fn Diary.replayed(self) -> Play {
  var play = Play(hole(8))
  for move in @moves { make(edit play, move) }
  play
}

fn make(edit play: Play, move: Move) {
  match move {
    :swing(launch) => play.swing(launch)
    :throw => play.throw_pebble(open_water)
    :wait(pause) => play.advance(pause)
  }
}

// `finish` lets a ball stop, which a drawn pause seldom does.
type Step = move(Move) | finish | take_back | let_run
type Steps = List<Step> where it.size <= 16

fn Diary.note(edit self, step: Step) {
  play = @replayed()
  match step {
    :move(:swing(launch)) => if not play.is_ball_out() {
      @moves.push(:swing(launch))
      (@can_take_back, @is_waiting) = (true, false)
    }
    :move(:throw) => if play.can_throw() {
      @moves.push(:throw)
      @is_waiting = false
    }
    :move(:wait(pause)) => if not @is_waiting { @moves.push(:wait(pause)) }
    :finish => if not @is_waiting { @moves.push(:wait(6000)) }
    :take_back => if @can_take_back and not play.is_ball_out() {
      @moves.truncate(@moves.find_last_where(move => move is :swing(_)) else panic("no swing"))
      (@can_take_back, @is_waiting) = (false, true)
    }
    :let_run => @is_waiting = false
  }
}

test "taking a shot back is as if it had never been hit" (steps: Steps) {
  set_time_limit(120s)
  var play = Play(hole(8)), diary = Diary {}
  for step in steps {
    diary.note(step)
    match step {
      :move(move) => make(edit play, move)
      :finish => play.advance(6000)
      :take_back => play.take_back()
      :let_run => play.let_run()
    }

    model = diary.replayed()
    expect (play.now, play.pebble, play.is_waiting) == (model.now, model.pebble, diary.is_waiting)
    expect play.shot == if diary.can_take_back { model.shot } else { none }
    for later in [0, 900] {
      expect play.pond.surface(play.now + later) == model.pond.surface(play.now + later)
    }
  }
}
