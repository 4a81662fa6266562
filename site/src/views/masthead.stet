// The title, and the controls that aren't part of the puzzle.
import icons { Icon }
import ../diary
import ../rules/flow { Speed }

pub view Masthead() {
  <header>
    <h1>"Potions Down the Pane"</h1>
    <Nights/>
    <div class="segmented" role="group" aria-label="Speed of the drops">
      for speed in Speed.all {
        <button class="small" aria-pressed={diary.speed == speed} on.click={diary.set_speed(speed)}>
          {speed.title}
        </button>
      }
    </div>
  </header>
}

view Nights() {
  live number = diary.night_number

  <nav aria-label="Nights">
    if @number > 1 {
      <a
        class="button ghost icon small"
        href="?night={@number - 1}"
        aria-label="Night {@number - 1}"
      >
        <Icon name={icons.chevron_left}/>
      </a>
    }
    <b>"Night {@number}"</b>
    <a class="button ghost icon small" href="?night={@number + 1}" aria-label="Night {@number + 1}">
      <Icon name={icons.chevron_right}/>
    </a>
  </nav>
}
