// The button that ends the night, and the question that it asks if the labels are in doubt.
import widgets/dialog
import ../address
import ../moves
import ../rules/night { bottle_count }
import ../session
import ./notice { Notice }

live doubt: Str? = if not session.ways.has(session.current.notes.labels) {
  "Your labels can’t explain all of the dishes."
} else if session.ways.size > 1 and session.current.clean_panes() > 0 {
  "Other labels would fit too, and you still have a clean pane."
} else {
  none
}

// Whether the last try at handing in came to nothing, because another tab had changed the game.
var was_overtaken = false

action hand_in() {
  skip if running

  agreed = session.current
  @was_overtaken = false
  if @doubt is some(detail) {
    if not await dialog.confirm(
      "Hand in these labels?",
      detail: detail,
      accept: "Hand them in",
      decline: "Keep working",
    ) {
      return
    }
  }

  if moves.hand_in(agreed) {
    session.replay()
    Window.focus("verdict")
  } else {
    @was_overtaken = true
  }
}

// Nothing in this tab can be played while the question is open, so a change is another tab's.
task withdraw_question {
  restart on session.current

  if not hand_in.running { return }
  hand_in.stop()
  @was_overtaken = true
}

task leave_old_night {
  restart on address.night_number

  hand_in.stop()
  @was_overtaken = false
}

pub view OvertakenNotice() {
  if @was_overtaken {
    <Notice text="This night was changed in another tab." on.dismiss={@was_overtaken = false}/>
  }
}

pub view HandIn() {
  live count = session.current.notes.label_count()
  live is_ready = session.current.can_hand_in() and not session.is_running

  <button
    id="hand-in"
    class="small"
    class.primary={@is_ready}
    disabled={not @is_ready}
    on.click={hand_in()}
  >
    "Hand in labels ({@count} of {bottle_count})"
  </button>
}
