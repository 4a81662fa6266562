// The title, and the controls that aren't part of the puzzle.
import ../rules/flow { Speed }
import ../session

pub view Masthead() {
  <header>
    <h1>"Potions Down the Pane"</h1>
    <div class="segmented" role="group" aria-label="Speed of the drops">
      for speed in Speed.all {
        <button
          class="small"
          aria-pressed={session.speed == speed}
          on.click={session.set_speed(speed)}
        >
          {speed.title}
        </button>
      }
    </div>
  </header>
}
