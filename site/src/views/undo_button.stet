// There's one of these in the notes, and one beside the panes.
import ../moves

pub view UndoButton(...button) {
  <button disabled={not moves.can_undo} on.click={moves.undo()} ...>"Undo"</button>
}
