// What the master makes of the labels that were handed in.
import icons { Icon }
import ../address
import ../rules/night { Shelf, bottle_count }
import ../rules/verdict { Seal, count_right, rank, seals_earned, was_foreseen }
import ../session
import ./cat { Speech }

pub view Verdict(shelf: Shelf) {
  live is_foreseen = was_foreseen(session.tonight.book, session.current, session.found)
  live seals = seals_earned(shelf, session.current, session.ways.size, @is_foreseen)
  live right = count_right(shelf, session.current)

  <Speech>
    <div class="row">
      <h2 id="verdict" tabindex="-1">"{@right} of {bottle_count} right: {rank(@seals.size)}"</h2>
      <button class="small" on.click={session.replay()}>"Watch again"</button>
      if address.next_night is some(next) {
        <a class="button primary small" href="?night={next}">"Next night"</a>
      }
    </div>
    <ul class="seals">
      for seal in Seal.all { <SealView seal={seal} is_earned={@seals.has(seal)}/> }
    </ul>
  </Speech>
}

view SealView(seal: Seal, is_earned: Bool) {
  icon = match seal {
    :truth => icons.flask_round
    :proof => icons.scale
    :wit => icons.feather
    :thrift => icons.sparkles
    :foresight => icons.telescope
  }

  <li class.earned={is_earned}>
    <span class="wax" role="img" aria-label={if is_earned { "Earned" } else { "Not earned" }}>
      <Icon name={icon}/>
    </span>
    <div><b>{seal.title}</b><small>{seal.meaning}</small></div>
  </li>
}
