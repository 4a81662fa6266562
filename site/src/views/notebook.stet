// The apprentice's notes: a grid of bottles against essences.
import icons { Icon }
import ../rules/night { Bottle, bottles }
import ../rules/notes { Mark }
import ../rules/substance { Essence, essences }
import ../rules/verdict { Judgment, judge }
import ../session
import ./book_page { spotlight }
import ./undo_button { UndoButton }

// The mark that a click makes.
var pencil = Mark.labeled

pub view Notebook() {
  <section class="paper light notebook" aria-label="Notes">
    <header>
      <h2>"Notes"</h2>
      <div class="segmented" role="group" aria-label="What a click does">
        <button class="small" aria-pressed={@pencil == :labeled} on.click={@pencil = :labeled}>
          "Label"
        </button>
        <button class="small" aria-pressed={@pencil == :crossed} on.click={@pencil = :crossed}>
          "Cross out"
        </button>
      </div>
      <button
        class="ghost small"
        disabled={session.current.is_over or session.current.notes.label_count() == 0}
        on.click={session.play(:peel_labels)}
      >
        "Peel labels"
      </button>
      <UndoButton class="ghost small"/>
    </header>
    <div class="squares" on.pointerleave={spotlight(none)}>
      <span></span>
      for essence in essences { <span>{essence.title}</span> }
      for bottle in bottles {
        <b>"{bottle + 1}"</b>
        for essence in essences { <Square bottle={bottle} essence={essence}/> }
      }
    </div>
  </section>
}

table remark_for(judgment: Judgment?) -> Str {
  none          => ""
  some(:right)  => ", right"
  some(:wrong)  => ", wrong"
  some(:missed) => ", but true"
}

view Square(bottle: Bottle, essence: Essence) {
  live mark = session.current.notes.mark(bottle, essence)
  live judgment: Judgment? = if session.revealed is some(shelf) {
    judge(shelf, session.current.notes, bottle, essence)
  } else {
    none
  }

  <button
    class="plain square {@mark.name}"
    class.ruled-out={not session.current.notes.allows(bottle, essence)}
    class.wrong={@judgment == Judgment.wrong}
    class.missed={@judgment == Judgment.missed}
    aria-label="Bottle {bottle + 1} as {essence.title}: {@mark.name}{remark_for(@judgment)}"
    disabled={session.current.is_over}
    on.click={session.play(:mark(bottle, essence, if @mark == @pencil { :blank } else { @pencil }))}
    on.pointerenter={spotlight(essence)}
    on.focus={spotlight(essence)}
    on.blur={spotlight(none)}
  >
    match (@judgment, @mark) {
      (some(:wrong), _) => { <Icon name={icons.ban}/> <small>"wrong"</small> }
      (some(:missed), _) => { <Icon name={icons.star}/> <small>"true"</small> }
      (_, :labeled) => <Icon name={icons.check}/>
      (_, :crossed) => <Icon name={icons.x}/>
      (_, :blank) => {}
    }
  </button>
}
