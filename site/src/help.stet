// How to play.
import widgets/dialog
import widgets/shortcuts
import ./keys
import ./state/panels

pub view Help() {
  <dialog.Dialog class="help dark" aria-label="How to play" on.close={panels.close()}>
    <header>
      <h2>"How to play"</h2>
      <button on.click={panels.close()}>"Close"</button>
    </header>
    <div class="columns">
      <ul>
        <li>
          <b>"Skip to the green. "</b>
          "A ball that stops on it earns a star, inside the ring two, and in the cup three, but only with the skips that the hole needs."
        </li>
        <li>
          <b>"Flat and fast holds. "</b>
          "A contact skips if the ball has 5.5 m/s, and meets the water within a limit that backspin raises. Otherwise it sinks."
        </li>
        <li>
          <b>"Waves are ramps. "</b>
          "A wave's face kicks the ball higher, and its side turns it. Drag the pebble's target, and throw. Your last ball's ripples work too."
        </li>
        <li>
          <b>"Pick your moment. "</b>
          "Hold Swing, or Space, to slow the water. Watch the dotted line, and let go to hit."
        </li>
        <li>
          <b>"Try again. "</b>
          "It takes your last shot back to the moment of its swing, and the water waits while you aim. Swing to ride the same wave. Let it run, or a pebble, starts the water without a swing."
        </li>
        <li>
          <b>"Space and Enter. "</b>
          "Outside a dialog Space always swings, and Enter presses the focused button."
        </li>
        <li>
          <b>"Stuck? "</b>
          "The caddie sets up a shot that works, and calls the moment to swing."
        </li>
      </ul>
      <shortcuts.Sheet commands={keys.commands}/>
    </div>
    <h3>"A round"</h3>
    <ul>
      <li>
        <b>"Nine holes, par 36. "</b>
        "Play a round takes them in order, and your lowest total is kept. Everything else is practice."
      </li>
      <li>
        <b>"Strokes. "</b>
        "A swing costs one. Each ball comes with one free pebble, and more cost one each. The caddie costs two, once a hole."
      </li>
      <li>
        <b>"Trying again. "</b>
        "It brings back the wave, but no stroke or free pebble. A hole that has ended can't be tried again."
      </li>
      <li>
        <b>"Putts are added. "</b>
        "The first shot that finishes the hole ends it, with none in the cup, one inside the ring, and two elsewhere on the green."
      </li>
      <li>
        <b>"Par plus five is the most. "</b>
        "A hole is picked up for that score once its strokes reach it, or sooner if you press Pick up."
      </li>
      <li>
        <b>"Leaving. "</b>
        "Choose a hole on the scorecard to practice, and Resume round to go back. Your strokes stand, even through a reload, and a ball that was out is lost."
      </li>
    </ul>
  </dialog.Dialog>
}
