// A look at a dish before its pane is released: how it could land, and what each look would mean.
import widgets/dialog
import ../rules/clues { Clue }
import ../rules/drop { Look }
import ../rules/forecast { Chance, chances_of }
import ../rules/panes { Dish, numeral }
import ../session
import ../words
import ./choice { choice_of }
import ./study { Study, study_of }

pub view ForecastSheet(dish: Dish, on.close) {
  live dots = session.current.dots[dish]
  live chances = words.in_listed_order(chances_of(session.tonight.book, dish, @dots, session.ways))
  live look = choice_of(@chances.map(chance => chance.look))
  live clue = Clue { dish, dots: @dots, look: @look.chosen }
  live title = "Forecast for dish {numeral(dish)}"

  <dialog.Dialog class="paper light foretold" aria-label={@title} on.close={on.close()}>
    <h2>{@title}</h2>
    <p class="caveat">"This dish is still dry. Here is how it could land, and looking is free."</p>
    <div class="sheet">
      <Looks chances={@chances} chosen={@look.chosen} on.choose={@look.choose(value)}/>
      // The key gives each look a study of its own, so another look starts at its first reading.
      <IfItLanded key={@look.chosen} clue={@clue}/>
    </div>
    <footer><button on.click={on.close()}>"Close"</button></footer>
  </dialog.Dialog>
}

view Looks(chances: List<Chance>, chosen: Look, on.choose: Look) {
  <div role="radiogroup" aria-labelledby="looks-heading">
    <p id="looks-heading">"Looks, and how many ways give each"</p>
    <div class="looks">
      for chance in chances key chance.look {
        <label>
          <input
            type="radio"
            name="look"
            checked={chance.look == chosen}
            autofocus={chance.look == chosen}
            on.change={on.choose(chance.look)}
          />
          <span>"{words.describe(chance.look)} "</span>
          <b>{chance.way_count.with_commas()}</b>
        </label>
      }
    </div>
  </div>
}

view IfItLanded(clue: Clue) {
  live study = study_of(clue, session.current.notes)

  // When only the dots change, `study` lasts, and keeps the pick for as long as it's listed. This
  // key restarts just the table and the rehearsal, whose columns and drops follow the dots.
  <Study
    key={clue}
    study={@study}
    summary={words.tell_foretold_readings(clue.look, @study.agreeing.size, @study.readings.size)}
  />
}
