// One frame of the game, from the back to the front.
import browser
import ../play { Play }
import ./brush { Pen }
import ./props
import ./scene { Scene }

pub fn draw(pen: Pen, view: Scene, play: Play) {
  layout = play.hole.layout
  view.draw_pond(pen, play.pond.surface(play.now))
  for obstacle in reverse layout.obstacles {
    props.draw_obstacle(pen, view.camera, view.light, obstacle)
  }

  props.draw_flag(pen, view.camera, layout.cup, F64(play.now) / 1000.0)
  view.draw_leaves(pen)
}
