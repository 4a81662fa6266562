// A look's readings, with a rehearsal of the one that's picked. A dish that has landed and a
// forecast both show this.
import fields
import extra/data_table
import ../rules/clues { Clue }
import ../rules/hints { essences_of }
import ../rules/notes { Labels, Notes }
import ../session
import ../words
import ./choice { choice_of }
import ./rehearsal { Rehearsal, Story }

// The readings, and the one that's picked. If the notes leave none, they're set aside.
pub helper study_of(given: Clue, notes: Notes) {
  pub live clue = given
  pub live agreeing = given.readings(session.tonight.book, notes)

  pub live readings = if @agreeing.is_empty() {
    given.readings(session.tonight.book, Notes())
  } else {
    @agreeing
  }

  live choice = choice_of(@readings)
  pub live picked = @choice.chosen

  pub fn pick(reading: Labels) { @choice.choose(reading) }
}

pub view Study(study: study_of, summary: Str) {
  live cascade = study.clue.imagine(session.tonight.book, study.picked)

  <div class="spread">
    <Rehearsal key={study.picked} cascade={@cascade}/>
    <div>
      <p class="summary">{summary}</p>
      <Readings
        clue={study.clue}
        readings={study.readings}
        picked={study.picked}
        on.pick={study.pick(value)}
      />
      <Story cascade={@cascade}/>
    </div>
  </div>
}

// A data table needs a field for each column, so a row spells out its reading's names.
data Row { reading: Labels, first: Text, second: Text, third: Text, fourth: Text }
pub Row is fields.Fields

const field_names = ["first", "second", "third", "fourth"]

fn row_for(clue: Clue, reading: Labels) -> Row {
  var names = clue.bottles().filter_map(bottle => reading[bottle]?.title)
  names.grow_by(field_names.size - names.size, "")
  Row { reading, first: names[0], second: names[1], third: names[2], fourth: names[3] }
}

// A row is known by these, so that the focus stays with its reading as the list changes.
fn names_of(row: Row) -> Text { "{row.first} {row.second} {row.third} {row.fourth}" }

view Readings(clue: Clue, readings: List<Labels>, picked: Labels, on.pick: Labels) {
  live poured = clue.bottles()
  live rows = readings.map(reading => row_for(clue, reading))
  live columns =
    List.filled_by(@poured.size, i => data_table.column(field_names[i], "No. {@poured[i] + 1}"))
  live table = data_table.table(@rows, names_of, @columns, is_paged: false)

  <data_table.Table table={@table} label="Readings" class="readings" cards={false}>
    view cell(row, field) {
      if field == "first" {
        <button
          class="plain row-link"
          aria-current={if row.reading == picked { "true" }}
          on.click={on.pick(row.reading)}
        >
          {row.first}
        </button>
      } else {
        {@table.cell_text(row, field)}
      }
    }
  </data_table.Table>
  <ul class="holdings" aria-label="What each bottle is in these readings">
    for bottle in @poured {
      <li><b>"No. {bottle + 1}"</b>" is {words.one_of(essences_of(bottle, readings))}."</li>
    }
  </ul>
}
