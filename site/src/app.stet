import widgets/dialog
import widgets/shortcuts
import ./diary
import ./rules/night { bottles }
import ./session
import ./views/book_page { BookPage }
import ./views/casement { Casement }
import ./views/cat { Advice, Cat }
import ./views/dawn { Verdict }
import ./views/masthead { Masthead }
import ./views/notebook { Notebook }
import ./views/shelf { Shelf }

with session.Meddler = session.Nobody {}

const bottle_keys = bottles.map(bottle => shortcuts.Command {
  id: bottle,
  label: "Pick up bottle {bottle + 1}",
  keys: "{bottle + 1}",
})

view Page() {
  var listener = shortcuts.Listener()

  <div
    class="workshop dark"
    on.keydown={if @listener.press(event, bottle_keys) is some(bottle) { session.pick_up(bottle) }}
  >
    <Masthead/>
    <main key={diary.night_number}>
      <div class="bench">
        <Shelf/>
        <Casement/>
        <div class="hearth">
          <Cat/>
          if session.revealed is some(truth) { <Verdict shelf={truth}/> } else { <Advice/> }
        </div>
      </div>
      <div class="desk">
        <BookPage/>
        <Notebook/>
      </div>
    </main>
    <dialog.ConfirmDialog/>
  </div>
}
