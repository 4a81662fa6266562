// The window, with its three panes.
import ../paint/glass { Glass }
import ../paint/layout { course_of, pane_width }
import ../rules/panes { Pane }
import ./picture { Picture }

pub view Casement() {
  <div class="casement">
    for pane in Pane.all { <PaneView pane={pane}/> }
  </div>
}

view PaneView(pane: Pane) {
  live glass = Glass {
    width: pane_width,
    view_left: F64(Int(pane)) * pane_width,
    hour: :night,
    courses: pane.dishes().map(course_of),
  }

  <section class="pane pane-{pane.name}" aria-label="{pane.title} pane">
    <div class="glazing">
      <Picture glass={@glass}/>
    </div>
  </section>
}
