// The eight bottles, and the tags under them.
import widgets/menus
import ../rules/night { Bottle, bottles }
import ../rules/substance { Essence, essences }
import ../session

// The bottles differ only in shape, which says nothing about what's in them.
const outlines: [Literal; 8] = [
  "M25 14v15a22 22 0 0 0-4 41h18a22 22 0 0 0-4-41V14z",
  "M25 14v18L8 64q-2 6 4 6h36q6 0 4-6L35 32V14z",
  "M25 14v9q-9 3-9 11v32q0 4 4 4h20q4 0 4-4V34q0-8-9-11v-9z",
  "M25 14v12L8 44l13 26h18l13-26-17-18V14z",
  "M25 14v8c-10 4-9 14-3 18C7 46 10 66 21 70h18c11-4 14-24-1-30 6-4 7-14-3-18v-8z",
  "M25 14v16H14q-5 0-5 5v30q0 5 5 5h32q5 0 5-5V35q0-5-5-5H35V14z",
  "M25 14v13C2 24 4 48 23 64l-4 6h22l-4-6c19-16 21-40-2-37V14z",
  "M25 14c0 26-19 28-19 43 0 9 8 13 14 13h20c6 0 14-4 14-13 0-15-19-17-19-43z",
]

pub view Shelf() {
  <ul class="shelf" aria-label="Bottles">
    for bottle in bottles {
      <li>
        <button
          class="plain bottle"
          aria-label="Bottle {bottle + 1}"
          aria-pressed={session.held == bottle}
          draggable="true"
          on.click={session.pick_up(bottle)}
          on.dragstart={session.start_dragging(bottle)}
          on.dragend={session.stop_dragging()}
        >
          <Flask bottle={bottle}/>
        </button>
        if session.revealed is some(shelf) {
          <TrueTag bottle={bottle} truth={shelf.contents[bottle]}/>
        } else {
          <Tag bottle={bottle}/>
        }
      </li>
    }
  </ul>
}

view Flask(bottle: Bottle) {
  <svg viewBox="0 0 60 72" aria-hidden="true">
    <linearGradient id="potion-{bottle}" x1="0" y1="0" x2="0" y2="1">
      <stop offset="0.38" stop-color="#cfe6ff" stop-opacity="0.1"/>
      <stop offset="0.38" stop-color="#e9f6ff" stop-opacity="0.95"/>
      <stop offset="0.46" stop-color="#b3d3ea" stop-opacity="0.9"/>
      <stop offset="1" stop-color="#7fa3cc" stop-opacity="0.9"/>
    </linearGradient>
    <path class="cork" d="M24 4h12l-2 11h-8z"/>
    <path class="body" d={outlines[bottle]} fill="url(#potion-{bottle})"/>
    <rect class="lip" x="22" y="12" width="16" height="4" rx="2"/>
    <text x="30" y="57">"{bottle + 1}"</text>
  </svg>
}

// This is a menu because a select swallows the number keys, and a plain one would also put on each
// label that the arrow keys pass.
view Tag(bottle: Bottle) {
  live label = session.current.notes.labels[bottle]

  fn peel() {
    if @label is some(label) { session.play(:mark(bottle, label, :blank)) }
  }

  <menus.Menu
    class="tag"
    class.blank={@label is none}
    id="tag-{bottle}"
    aria-label="Label of bottle {bottle + 1}: {@label?.title else "none"}"
    popup_label="Essences"
  >
    view label() { {@label?.title else "?"} }
    <menus.RadioItem checked={@label is none} on.click={peel()}>"?"</menus.RadioItem>
    for essence in essences {
      <menus.RadioItem
        checked={@label == essence}
        on.click={session.play(:mark(bottle, essence, :labeled))}
      >
        {essence.title}
      </menus.RadioItem>
    }
  </menus.Menu>
}

// At dawn a tag shows the truth, under the player's label if that was wrong.
view TrueTag(bottle: Bottle, truth: Essence) {
  live label = session.current.notes.labels[bottle]

  <span class="tag true" class.corrected={@label != truth}>
    if @label != truth { <del>"{@label?.title else "?"} "</del> }
    {truth.title}
  </span>
}
