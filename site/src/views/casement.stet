// The window, with its three panes.
import ../paint/glass { Glass }
import ../paint/layout { course_of, dot_y, groove_spacing, pane_height, pane_width }
import ../rules/forecast { plan_for }
import ../rules/panes { Dish, Pane, numeral, pane_of }
import ../session
import ../words
import ./picture { Picture }
import ./sill { Sill }
import ./undo_button { UndoButton }

pub view Casement() {
  <div class="window">
    <div class="casement">
      for pane in Pane.all { <PaneView pane={pane}/> }
    </div>
    if not session.current.is_over { <div class="near-undo"><UndoButton/></div> }
  </div>
}

view PaneView(pane: Pane) {
  live glass = Glass {
    width: pane_width,
    view_left: F64(Int(pane)) * pane_width,
    hour: if session.current.is_over { :dawn } else { :night },
    courses: pane.dishes().map(course_of),
  }

  <section class="pane pane-{pane.name}" aria-label="{pane.title} pane">
    <div class="glazing">
      <Picture glass={@glass} glimpses={session.glimpses_of(pane)}/>
      for dish in pane.dishes() { <Inlets dish={dish}/> }
    </div>
    <Sill pane={pane}/>
    if session.current.can_dot(pane) { <Prospect pane={pane}/> }
    <footer tabindex="-1"><PaneButtons pane={pane}/></footer>
  </section>
}

// The places at the top of a channel where bottles are dotted, in a tray that names its dish.
view Inlets(dish: Dish) {
  live course = course_of(dish)

  <div
    class="tray"
    id="tray-{dish}"
    aria-hidden="true"
    style.left="{100.0 * (@course.left - groove_spacing / 2.0) / pane_width}%"
    style.top="{100.0 * dot_y / pane_height}%"
    style.width="{100.0 * F64(@course.channel.width) * groove_spacing / pane_width}%"
  >
    <span>{numeral(dish)}</span>
  </div>
  for groove in 0..@course.channel.width {
    dot = session.current.dots[dish][groove]
    content = if dot is some(bottle) { "bottle {bottle + 1}" } else { "empty" }
    <button
      class="plain inlet"
      class.dotted={dot is not none}
      id="inlet-{dish}-{groove}"
      aria-label="Groove {groove + 1} above dish {numeral(dish)}: {content}"
      disabled={not session.current.can_dot(pane_of(dish))}
      style.left="{100.0 * @course.dot_x(groove) / pane_width}%"
      style.top="{100.0 * dot_y / pane_height}%"
      on.click={session.touch_groove(dish, groove)}
      on.drop={if session.is_dragging { session.play(:dot(dish, groove, session.held)) }}
    >
      if dot is some(bottle) { "{bottle + 1}" }
    </button>
  }
}

// An outlook is slow to work out, so it follows `plan`, and not the notes or the other panes.
view Prospect(pane: Pane) {
  live plan = plan_for(session.current, pane)
  live outlook = @plan.outlook(session.tonight.book, session.ways)

  <div class="prospect" aria-live="polite">
    if session.current.can_release(pane) { <p class="outlook">{words.tell_outlook(@outlook)}</p> }
  </div>
}

view PaneButtons(pane: Pane) {
  live is_ready = session.current.can_release(pane)

  if session.current.can_dot(pane) {
    <button
      class="small"
      class.primary={@is_ready}
      aria-label="Release the {pane.name} pane"
      disabled={not @is_ready}
      on.click={session.release(pane)}
    >
      "Release"
    </button>
    <button
      class="ghost small"
      aria-label="Wipe the {pane.name} pane"
      disabled={not @is_ready}
      on.click={session.play(:wipe(pane))}
    >
      "Wipe"
    </button>
  }
}
