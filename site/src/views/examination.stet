// A close look at a dish that has landed, from which a reading can be penciled in.
import widgets/dialog
import ../rules/clues { Clue }
import ../rules/notes { Notes }
import ../rules/panes { numeral }
import ../session
import ../words
import ./study { Study, study_of }

pub view Examination(clue: Clue, notes: Notes, on.close) {
  live study = study_of(clue, notes)

  fn pencil_in() {
    session.pencil_in(@study.picked)
    on.close()
  }

  <dialog.Dialog class="paper light" aria-label="Dish {numeral(clue.dish)}" on.close={on.close()}>
    <h2>"Dish {numeral(clue.dish)}: {words.describe(clue.look)}"</h2>
    <Study
      study={@study}
      summary={words.tell_readings(@study.agreeing.size, @study.readings.size)}
    />
    <footer>
      <button on.click={on.close()}>"Close"</button>
      if not session.current.is_over {
        <button class="primary" on.click={pencil_in()}>"Pencil in this reading"</button>
      }
    </footer>
  </dialog.Dialog>
}
