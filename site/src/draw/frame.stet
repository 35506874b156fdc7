// One frame of the game, from the back to the front.
import browser
import ../layout { tee_height, tee_radius }
import ../play { Play }
import ../shot { Shot }
import ../vector { Point, Spot }
import ./actors
import ./brush { Pen }
import ./guides
import ./props
import ./scene { Scene }

// What the player is setting up. `backswing` runs from 0 to 1.
pub data Setup { forecast: Shot, landing: Spot, pebble_target: Spot, backswing: F64 }

// There's no setup while a ball is out, or once a round's hole has ended.
pub fn draw(pen: Pen, view: Scene, play: Play, setup: Setup?) {
  // The water that's drawn is the whole pond in play, as it is at this moment.
  claim before Scene.draw_pond(_, _, surface) { identical(surface, play.pond.surface(play.now)) }
  claim if succeeds { Scene.draw_pond.calls.size == 1 }

  camera = view.camera
  view.draw_pond(pen, play.pond.surface(play.now))
  draw_solids(pen, view, play)
  props.draw_flag(pen, camera, play.hole.layout.cup, F64(play.now) / 1000.0)
  for ripple in play.pond.ripples { actors.draw_spray(pen, camera, ripple, play.now) }
  view.draw_leaves(pen)

  actors.draw_golfer(pen, camera, view.light, club_angle(play, setup?.backswing else 0.0))
  if play.pebble is some(pebble) { actors.draw_pebble(pen, camera, pebble, play.now) }
  if play.shot is some(shot) {
    actors.draw_track(pen, camera, shot, play.now)
    if play.outcome() is some(:made(stars)) {
      actors.draw_confetti(
        pen,
        camera,
        play.hole.layout.cup,
        stars,
        F64(play.now - shot.end()) / 1000.0,
      )
    }
  }

  if setup is some(next) {
    actors.draw_ball(pen, camera, Point { z: tee_height }, tee_height)
    if play.hole.has_pebbles { guides.draw_pebble_target(pen, camera, next.pebble_target) }
    guides.draw_landing(pen, camera, next.landing)
    guides.draw_forecast(pen, camera, next.forecast)
  }
}

// Draws the rocks and logs, and the latest ball in its place among them.
fn draw_solids(pen: Pen, view: Scene, play: Play) {
  ball = ball_in_sight(play)
  for is_front in [false, true] {
    if is_front and ball is some(place) {
      floor = if place.spot().length() < tee_radius { tee_height } else { 0.0 }
      actors.draw_ball(pen, view.camera, place, floor)
    }

    for obstacle in reverse play.hole.layout.obstacles {
      if props.is_in_front(view.camera, obstacle, ball else Point {}) == is_front {
        props.draw_obstacle(pen, view.camera, view.light, obstacle)
      }
    }
  }
}

fn ball_in_sight(play: Play) -> Point? {
  claim if play.is_ball_out() and play.shot is some(shot) {
    result is some(place) and identical(place, shot.place_at(play.now))
  }

  shot = try play.shot
  if play.is_ball_out() or shot.ending == :stopped { shot.place_at(play.now) } else { none }
}

// The golfer holds the follow-through for as long as the ball is out.
fn club_angle(play: Play, backswing: F64) -> F64 {
  if play.is_ball_out() and play.shot is some(shot) {
    return 150.0 * min(F64(play.now - shot.start) / 140.0, 1.0).sqrt()
  }

  -140.0 * backswing
}
