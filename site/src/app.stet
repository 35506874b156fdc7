import widgets/dialog
import ./controls { Controls }
import ./double_press
import ./gauge { Gauge }
import ./help { Help }
import ./hud
import ./keys
import ./replay { Replay }
import ./scorecard { Scorecard }
import ./stage { Stage }
import ./state/clock  // Its task starts with the page.
import ./state/game
import ./state/panels

view Page() {
  <main
    class="game dark"
    on.mount={double_press.ignore_second_halves()}
    on.keydown={keys.press(event)}
    on.keyup={keys.release(event)}
  >
    <div class="stage">
      <Stage/>
      <header class="hud">
        <div><hud.HoleTitle/><hud.CaddieCall/></div>
        <div class="corner"><hud.SkipCount/><hud.Menu/></div>
      </header>
      <div class="shelf"><hud.Report/><Gauge/></div>
    </div>
    <Controls/>
    match panels.shown {
      some(:scorecard) => <Scorecard/>
      some(:replay) => if game.play.shot is some(shot) { <Replay shot={shot}/> }
      some(:help) => <Help/>
      some(:notes) => <hud.Notes/>
      none => {}
    }
    <dialog.ConfirmDialog/>
  </main>
}
