// The captions under a pane's dishes.
import ../rules/clues { Clue }
import ../rules/forecast { has_forecast }
import ../rules/panes { Dish, Pane, numeral }
import ../session
import ../words
import ./examination { Examination }
import ./forecast_sheet { ForecastSheet }

pub view Sill(pane: Pane) {
  <ul class="dishes" tabindex="-1">
    for dish in pane.dishes() {
      <li>
        <span class="numeral">{numeral(dish)}</span>
        if session.found.first_where(clue => clue.dish == dish) is some(clue) {
          <Caption clue={clue}/>
        } else if has_forecast(session.current, dish, session.ways.size) {
          <ForecastButton dish={dish}/>
        }
      </li>
    }
  </ul>
}

view Caption(clue: Clue) {
  var is_examining = false
  live notes = session.current.notes
  live count = clue.readings(session.tonight.book, @notes).size

  <button class="plain caption" id="dish-{clue.dish}" on.click={@is_examining = true}>
    <span class="sr-only">"Examine dish {numeral(clue.dish)}: "</span>
    <b>{words.describe(clue.look)}</b>
    if @count == 0 {
      <small class="clashes">"notes clash"</small>
    } else if clue.is_covered_by(@notes.labels) {
      <small class="fits">"labels fit"</small>
    } else {
      <small>{@count.with_noun("reading", "readings")}</small>
    }
  </button>
  if @is_examining {
    <Examination clue={clue} notes={@notes} on.close={@is_examining = false}/>
  }
}

// This view goes when its dish has no forecast, and that closes the sheet for good.
view ForecastButton(dish: Dish) {
  var is_open = false

  <button
    class="plain forecast"
    id="forecast-{dish}"
    aria-label="Forecast for dish {numeral(dish)}"
    on.click={@is_open = true}
  >
    <span class="unknown">"?"</span>
    <small>"forecast"</small>
  </button>
  if @is_open { <ForecastSheet dish={dish} on.close={@is_open = false}/> }
}
