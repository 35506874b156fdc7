import ./controls { Controls }
import ./hud
import ./stage { Stage }

view Page() {
  <main class="game dark">
    <div class="stage">
      <Stage/>
      <header class="hud">
        <hud.HoleTitle/>
        <div class="corner"><hud.SkipCount/></div>
      </header>
      <hud.Report/>
    </div>
    <Controls/>
  </main>
}
