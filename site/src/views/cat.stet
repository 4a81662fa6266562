// The cat, who says what to do next and gives hints.
import ../rules/panes { Pane }
import ../session
import ../words
import ./hand_in { HandIn }

live guidance: Str = if session.is_running {
  "There they go. The frost hides what happens on the way, so watch the dishes."
} else if session.found.is_empty() {
  if Pane.all.any(pane => session.current.can_release(pane)) {
    "Drops react where their grooves join. A pane runs only once, so fill it before you release it. Using a bottle twice ties two dishes together."
  } else {
    "Eight bottles, no labels, and the master is back at dawn. Pick up a bottle, and dot it on the rings along the top of a pane."
  }
} else if session.ways.has(session.current.notes.labels) {
  if session.ways.size == 1 {
    "Your labels explain every dish, and no others could. Hand them in!"
  } else {
    "Your labels explain every dish, but so would some others."
  }
} else if session.current.can_hand_in() {
  "Those labels can’t all be right. Examine a dish that clashes with your notes."
} else if session.ways.size == 1 {
  "The dishes now settle every label. Examine the one with the fewest readings, and work outward."
} else if session.current.clean_panes() == 0 {
  "That was the last pane, and some doubt remains. Narrow it down, and then trust your nose."
} else {
  "Click a dish to see what could have made it. Then plan a pane that tells those readings apart."
}

// The bubble beside the cat, which holds its advice by night and the verdict at dawn.
pub view Speech(children: view()) { <div class="speech">children()</div> }

pub view Advice() {
  <Speech>
    <p role="status">{session.standing_reply() else @guidance}</p>
    <div class="row">
      <p class="ways-left">{words.tell_ways_left(session.ways.size)}</p>
      <button class="small" disabled={session.found.is_empty()} on.click={session.ask_cat()}>
        "Ask for a hint"
      </button>
      <HandIn/>
    </div>
  </Speech>
}

pub view Cat() {
  <svg class="cat" viewBox="0 0 100 110" role="img" aria-label="The master’s cat">
    <path class="tail" d="M36 103C8 106 6 86 13 74s2-20-4-21"/>
    <path
      class="fur"
      d="M30 108c-8-24 6-44 16-56C34 46 34 32 37 24L35 3l17 12q9-2 17 0L86 3l-2 21c4 10 2 22-8 28 8 14 8 34 4 50q6 2 4 6z"
    />
    <path class="bib" d="M53 58q9 4 18 0c2 12-3 22-8 28-6-6-11-16-10-28z"/>
    <path class="collar" d="M46 52q15 8 30 0"/>
    <circle cx="62" cy="59" r="3.5" fill="#e9c476"/>
    <g class="eyes">
      for x in [51, 72] {
        <ellipse cx={x} cy="31" rx="5.5" ry="4.6" fill="#f5d061"/>
        <ellipse cx={x + 1} cy="31" rx="1.7" ry="4" fill="#15111c"/>
      }
    </g>
    <path d="M59 38h6l-3 3.5z" fill="#e09aa2"/>
    <path class="whiskers" d="M52 41l-22-2m22 5-20 4m40-7 22-2m-22 5 20 4M57 44q3 2 5-2 2 4 5 2"/>
  </svg>
}
