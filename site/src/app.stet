import ./controls { Controls }
import ./hud
import ./keys
import ./stage { Stage }

view Page() {
  <main class="game dark" on.keydown={keys.press(event)} on.keyup={keys.release(event)}>
    <div class="stage">
      <Stage/>
      <header class="hud">
        <hud.HoleTitle/>
        <div class="corner"><hud.SkipCount/></div>
      </header>
      <hud.Report/>
    </div>
    <Controls/>
  </main>
}
