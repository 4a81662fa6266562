// Handing in the labels, and what the master makes of them.
import icons { Icon }
import widgets/dialog
import ../address
import ../moves
import ../rules/night { Shelf, bottle_count }
import ../rules/verdict { Seal, count_right, rank, seals_earned, was_foreseen }
import ../session
import ./notice { Notice }

live doubt: Str? = if not session.ways.has(session.current.notes.labels) {
  "Your labels can’t explain all of the dishes."
} else if session.ways.size > 1 and session.current.clean_panes() > 0 {
  "Other labels would fit too, and you still have a clean pane."
} else {
  none
}

// Whether the last try at handing in came to nothing, because another tab had changed the game.
var was_overtaken = false

action hand_in() {
  skip if running

  agreed = session.current
  @was_overtaken = false
  if @doubt is some(detail) {
    if not await dialog.confirm(
      "Hand in these labels?",
      detail: detail,
      accept: "Hand them in",
      decline: "Keep working",
    ) {
      return
    }
  }

  if moves.hand_in(agreed) {
    session.replay()
    Window.focus("verdict")
  } else {
    @was_overtaken = true
  }
}

// Nothing in this tab can be played while the question is open, so a change is another tab's.
task withdraw_question {
  restart on session.current

  if not hand_in.running { return }
  hand_in.stop()
  @was_overtaken = true
}

task leave_old_night {
  restart on address.night_number

  hand_in.stop()
  @was_overtaken = false
}

pub view OvertakenNotice() {
  if @was_overtaken {
    <Notice text="This night was changed in another tab." on.dismiss={@was_overtaken = false}/>
  }
}

pub view HandIn() {
  live count = session.current.notes.label_count()
  live is_ready = session.current.can_hand_in() and not session.is_running

  <button
    id="hand-in"
    class="small"
    class.primary={@is_ready}
    disabled={not @is_ready}
    on.click={hand_in()}
  >
    "Hand in labels ({@count} of {bottle_count})"
  </button>
}

pub view Verdict(shelf: Shelf) {
  live is_foreseen = was_foreseen(session.tonight.book, session.current, session.found)
  live seals = seals_earned(shelf, session.current, session.ways.size, @is_foreseen)
  live right = count_right(shelf, session.current)

  <div class="speech">
    <div class="row">
      <h2 id="verdict" tabindex="-1">"{@right} of {bottle_count} right: {rank(@seals.size)}"</h2>
      <button class="small" on.click={session.replay()}>"Watch again"</button>
      if address.next_night is some(next) {
        <a class="button primary small" href="?night={next}">"Next night"</a>
      }
    </div>
    <ul class="seals">
      for seal in Seal.all { <SealView seal={seal} is_earned={@seals.has(seal)}/> }
    </ul>
  </div>
}

view SealView(seal: Seal, is_earned: Bool) {
  icon = match seal {
    :truth => icons.flask_round
    :proof => icons.scale
    :wit => icons.feather
    :thrift => icons.sparkles
    :foresight => icons.telescope
  }

  <li class.earned={is_earned}>
    <span class="wax" role="img" aria-label={if is_earned { "Earned" } else { "Not earned" }}>
      <Icon name={icon}/>
    </span>
    <div><b>{seal.title}</b><small>{seal.meaning}</small></div>
  </li>
}
