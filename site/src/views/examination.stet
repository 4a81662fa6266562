// A close look at one dish, with every way that the book could explain it.
import fields
import extra/data_table
import widgets/dialog
import ../rules/clues { Clue }
import ../rules/hints { essences_of }
import ../rules/notes { Labels, Notes }
import ../rules/panes { numeral }
import ../session
import ../words
import ./choice { choice_of }
import ./rehearsal { Rehearsal, Story }

data Reading { position: Int, first: Text, second: Text, third: Text, fourth: Text }
pub Reading is fields.Fields

const field_names = ["first", "second", "third", "fourth"]

fn row_for(clue: Clue, position: Int, labels: Labels) -> Reading {
  var names = clue.bottles().filter_map(bottle => labels[bottle]?.title)
  names.grow_by(field_names.size - names.size, "")
  Reading { position, first: names[0], second: names[1], third: names[2], fourth: names[3] }
}

// A row is known by these, so that the focus stays with its reading as the list changes.
fn names_of(row: Reading) -> Text { "{row.first} {row.second} {row.third} {row.fourth}" }

// A dish's readings, and the one that's being watched. If the notes leave none, they're set aside.
pub helper study_of(given: Clue, notes: Notes) {
  pub live clue = given
  pub live agreeing = given.readings(session.tonight.book, notes)

  pub live readings = if @agreeing.is_empty() {
    given.readings(session.tonight.book, Notes())
  } else {
    @agreeing
  }

  live choice = choice_of(@readings)
  pub live reading = @choice.chosen
  pub live shown = @readings.find(@reading) else panic("the chosen reading is listed")

  pub fn choose(position: Int) { @choice.choose(@readings[position]) }
}

pub view Examination(clue: Clue, notes: Notes, on.close) {
  live study = study_of(clue, notes)

  fn pencil_in() {
    session.pencil_in(@study.reading)
    on.close()
  }

  <dialog.Dialog class="paper light" aria-label="Dish {numeral(clue.dish)}" on.close={on.close()}>
    <h2>"Dish {numeral(clue.dish)}: {words.describe(clue.look)}"</h2>
    <Study
      study={@study}
      summary={words.tell_readings(@study.agreeing.size, @study.readings.size)}
    />
    <footer>
      <button on.click={on.close()}>"Close"</button>
      if not session.current.is_over {
        <button class="primary" on.click={pencil_in()}>"Pencil in this reading"</button>
      }
    </footer>
  </dialog.Dialog>
}

pub view Study(study: study_of, summary: Str) {
  live cascade = study.clue.imagine(session.tonight.book, study.reading)

  <div class="spread">
    <Rehearsal key={study.reading} cascade={@cascade}/>
    <div>
      <p class="summary">{summary}</p>
      <Readings
        clue={study.clue}
        readings={study.readings}
        shown={study.shown}
        on.choose={study.choose(value)}
      />
      <Story cascade={@cascade}/>
    </div>
  </div>
}

view Readings(clue: Clue, readings: List<Labels>, shown: Int, on.choose: Int) {
  live poured = clue.bottles()
  live rows = List.filled_by(readings.size, i => row_for(clue, i, readings[i]))
  live columns =
    List.filled_by(@poured.size, i => data_table.column(field_names[i], "No. {@poured[i] + 1}"))
  live table = data_table.table(@rows, names_of, @columns, is_paged: false)

  <data_table.Table table={@table} label="Readings" class="readings" cards={false}>
    view cell(row, field) {
      if field == "first" {
        <button
          class="plain row-link"
          aria-current={if row.position == shown { "true" }}
          on.click={on.choose(row.position)}
        >
          {row.first}
        </button>
      } else {
        {@table.cell_text(row, field)}
      }
    }
  </data_table.Table>
  <ul class="holdings" aria-label="What each bottle is in these readings">
    for bottle in @poured {
      <li><b>"No. {bottle + 1}"</b>" is {words.one_of(essences_of(bottle, readings))}."</li>
    }
  </ul>
}
