// A close look at one dish, with every way that the book could explain it.
import fields
import extra/data_table
import widgets/dialog
import ../rules/clues { Clue }
import ../rules/hints { essences_of }
import ../rules/notes { Labels, Notes }
import ../rules/panes { numeral }
import ../session
import ../words
import ./rehearsal { Rehearsal, Story }

data Reading { position: Int, first: Text, second: Text, third: Text, fourth: Text }
pub Reading is fields.Fields

const field_names = ["first", "second", "third", "fourth"]

fn row_for(clue: Clue, position: Int, labels: Labels) -> Reading {
  var names = clue.bottles().filter_map(bottle => labels[bottle]?.title)
  names.grow_by(field_names.size - names.size, "")
  Reading { position, first: names[0], second: names[1], third: names[2], fourth: names[3] }
}

pub view Examination(clue: Clue, notes: Notes, on.close) {
  var position = 0
  live agreeing = clue.readings(session.tonight.book, notes)
  live readings = if @agreeing.is_empty() {
    clue.readings(session.tonight.book, Notes())
  } else {
    @agreeing
  }

  // Another tab may change the notes, and so shorten the list.
  live shown = min(@position, @readings.size - 1)
  live cascade = clue.imagine(session.tonight.book, @readings[@shown])

  fn pencil_in() {
    session.pencil_in(@readings[@shown])
    on.close()
  }

  <dialog.Dialog class="paper light" aria-label="Dish {numeral(clue.dish)}" on.close={on.close()}>
    <h2>"Dish {numeral(clue.dish)}: {words.describe(clue.look)}"</h2>
    <div class="spread">
      <Rehearsal key={@readings[@shown]} cascade={@cascade}/>
      <div>
        <p class="summary">{words.tell_readings(@agreeing.size, @readings.size)}</p>
        <Readings clue={clue} readings={@readings} shown={@shown} on.choose={@position = value}/>
        <Story cascade={@cascade}/>
      </div>
    </div>
    <footer>
      <button on.click={on.close()}>"Close"</button>
      if not session.current.is_over {
        <button class="primary" on.click={pencil_in()}>"Pencil in this reading"</button>
      }
    </footer>
  </dialog.Dialog>
}

view Readings(clue: Clue, readings: List<Labels>, shown: Int, on.choose: Int) {
  live poured = clue.bottles()
  live rows = List.filled_by(readings.size, i => row_for(clue, i, readings[i]))
  live columns =
    List.filled_by(@poured.size, i => data_table.column(field_names[i], "No. {@poured[i] + 1}"))
  live table = data_table.table(@rows, row => "{row.position}", @columns, is_paged: false)

  <data_table.Table table={@table} label="Readings" class="readings" cards={false}>
    view cell(row, field) {
      if field == "first" {
        <button
          class="plain row-link"
          aria-current={if row.position == shown { "true" }}
          on.click={on.choose(row.position)}
        >
          {row.first}
        </button>
      } else {
        {@table.cell_text(row, field)}
      }
    }
  </data_table.Table>
  <ul class="holdings" aria-label="What each bottle is in these readings">
    for bottle in @poured {
      <li><b>"No. {bottle + 1}"</b>" is {words.one_of(essences_of(bottle, readings))}."</li>
    }
  </ul>
}
