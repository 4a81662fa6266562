// The printed book of reactions.
import icons { Icon }
import ../rules/book { Reaction, headings }
import ../rules/substance { Substance }
import ../session

// Pointing at a substance picks out all of its reactions.
var spotlit: Substance? = none

pub fn spotlight(substance: Substance?) { @spotlit = substance }

pub view BookPage() {
  <section class="paper light book" aria-label="Book of Reactions">
    <h2>"Book of Reactions"</h2>
    <dl>
      for i, heading in headings key i {
        <div>
          <dt><Heading reaction={heading}/></dt>
          for k, pair in session.tonight.book.pairs_that(heading) key k {
            <dd class.lit={@spotlit == pair.0 or @spotlit == pair.1}>
              <Name substance={pair.0}/>" + "<Name substance={pair.1}/>
            </dd>
          }
        </div>
      }
    </dl>
    <p>
      "No other pair reacts. Unless they make something new, two drops run on as the one from the "
      <b>"wide groove"</b>
      ". Fizz lasts, and colors mix like paint."
    </p>
  </section>
}

view Heading(reaction: Reaction) {
  match reaction {
    :turn(dye) => <span class="sign {dye.name}"><Icon name={icons.droplet}/>"Turn {dye.name}"</span>
    :fizz => <span class="sign fizz"><Icon name={icons.bubbles}/>"Fizz"</span>
    :make(compound) => {
      icon = match compound {
        :pearl => icons.circle
        :quartz => icons.gem
        else => icons.star
      }
      <span class="sign {compound.name}"><Icon name={icon}/>"Make {compound.title}"</span>
    }
  }
}

// A finger leaves as soon as it lifts, so what it touched stays lit.
view Name(substance: Substance) {
  <span
    class.compound={substance.is_compound}
    on.pointerenter={spotlight(substance)}
    on.pointerleave={if not event.touch { spotlight(none) }}
  >
    {substance.title}
  </span>
}
