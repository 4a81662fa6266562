import widgets/dialog
import widgets/shortcuts
import ./address
import ./chimes
import ./moves
import ./rules/night { Bottle, bottles }
import ./saving/loss
import ./session
import ./views/book_page { BookPage }
import ./views/casement { Casement }
import ./views/cat { Advice, Cat }
import ./views/dawn { Verdict }
import ./views/hand_in { OvertakenNotice }
import ./views/masthead { Masthead }
import ./views/notebook { Notebook }
import ./views/notice { Notice }
import ./views/shelf { Shelf }

with session.Meddler = session.Nobody {}
with chimes.Speaker = chimes.BrowserSpeaker {}

type Shortcut = pick_up(Bottle) | undo

const bottle_keys = bottles.map(bottle => shortcuts.Command {
  id: Shortcut.pick_up(bottle),
  label: "Pick up bottle {bottle + 1}",
  keys: "{bottle + 1}",
})

const commands =
  bottle_keys + [shortcuts.Command { id: Shortcut.undo, label: "Undo", keys: "mod+z" }]

fn run(shortcut: Shortcut) {
  match shortcut {
    :pick_up(bottle) => session.pick_up(bottle)
    :undo => if Window.find("dialog, [role=menu]", "role").is_empty() { moves.undo() }
  }
}

view Page() {
  var listener = shortcuts.Listener()

  <div
    class="workshop dark"
    on.keydown={if @listener.press(event, commands) is some(shortcut) { run(shortcut) }}
  >
    <Masthead/>
    if loss.is_shown {
      <Notice
        text="Your saved nights couldn't be read, so they start afresh."
        on.dismiss={loss.dismiss()}
      />
    }
    <main key={address.night_number}>
      <div class="bench">
        <Shelf/>
        <Casement/>
        <OvertakenNotice/>
        <div class="hearth">
          <Cat/>
          if session.revealed is some(truth) { <Verdict shelf={truth}/> } else { <Advice/> }
        </div>
      </div>
      <div class="desk">
        <BookPage/>
        <Notebook/>
      </div>
    </main>
    <dialog.ConfirmDialog/>
  </div>
}
