// How to play, with an example from tonight's book.
import widgets/dialog
import ../rules/example { example }
import ../session
import ./rehearsal { Rehearsal, Story }

pub view Instructions(on.close) {
  live cascade = example(session.tonight.book)

  <dialog.Dialog class="paper light" aria-label="How to play" on.close={on.close()}>
    <h2 tabindex="-1" autofocus>"How to play"</h2>
    <div class="spread">
      <Rehearsal cascade={@cascade}/>
      <div>
        <p>"Each bottle holds a different one of eight essences, and they all look like water."</p>
        <p>
          <b>"Dot. "</b>
          "Pick up a bottle, or press its number, and click the rings at the top of a pane. Use a bottle as often as you like."
        </p>
        <p>
          <b>"Forecast. "</b>
          "The line under a dotted pane says how many ways to label the shelf it could leave. Click a dotted dish to see each look that it could have, and how many ways would give it. Looking is free."
        </p>
        <p>
          <b>"Release. "</b>
          "Each pane runs once. Where two grooves join, their drops react as the book says:"
        </p>
        <Story cascade={@cascade}/>
        <p>
          <b>"Examine. "</b>
          "Tonight frost hides the meetings, so you see only the dishes. Red and yellow make orange, yellow and blue green, red and blue violet, and all three brown. Click a dish for its "
          <i>"readings"</i>
          ", the ways that it could have come about."
        </p>
        <p>
          <b>"Label. "</b>
          "Name all eight, and hand them in. A Master Alchemist is certain of them with a pane to spare, and takes no hints. A Grand Alchemist also earns "
          <i>"Foresight"</i>
          ", by finishing with a pane that’s sure to settle it, given the one released before."
        </p>
        <p>
          <b>"Undo. "</b>
          "Click it, or press Ctrl+Z or Cmd+Z, to take back a change to your dots or notes, even a wipe. A released pane keeps its dots, and a hint stays counted."
        </p>
      </div>
    </div>
    <footer><button class="primary" on.click={on.close()}>"To the window"</button></footer>
  </dialog.Dialog>
}
