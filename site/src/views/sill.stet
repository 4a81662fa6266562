// The captions under a pane's dishes.
import ../rules/clues { Clue }
import ../rules/panes { Pane, numeral }
import ../session
import ../words
import ./examination { Examination }

pub view Sill(pane: Pane) {
  <ul class="dishes">
    for dish in pane.dishes() {
      <li>
        <span class="numeral">{numeral(dish)}</span>
        if session.found.first_where(clue => clue.dish == dish) is some(clue) {
          <Caption clue={clue}/>
        }
      </li>
    }
  </ul>
}

view Caption(clue: Clue) {
  var is_examining = false
  live notes = session.current.notes
  live count = clue.readings(session.tonight.book, @notes).size

  <button class="plain caption" id="dish-{clue.dish}" on.click={@is_examining = true}>
    <span class="sr-only">"Examine dish {numeral(clue.dish)}: "</span>
    <b>{words.describe(clue.look)}</b>
    if @count == 0 {
      <small class="clashes">"notes clash"</small>
    } else if clue.is_covered_by(@notes.labels) {
      <small class="fits">"labels fit"</small>
    } else {
      <small>{@count.with_noun("reading", "readings")}</small>
    }
  </button>
  if @is_examining {
    <Examination clue={clue} notes={@notes} on.close={@is_examining = false}/>
  }
}
