// The title, and the controls that aren't part of the puzzle.
import icons { Icon }
import ../address
import ../rules/flow { Speed }
import ../saving/settings
import ./instructions { Instructions }

pub view Masthead() {
  var shows_instructions = false

  <header>
    <h1>"Potions Down the Pane"</h1>
    <Nights/>
    <div class="segmented" role="group" aria-label="Speed of the drops">
      for speed in Speed.all {
        <button
          class="small"
          aria-pressed={settings.speed == speed}
          on.click={settings.set_speed(speed)}
        >
          {speed.title}
        </button>
      }
    </div>
    <button
      class="ghost icon small"
      aria-label="Sound"
      aria-pressed={not settings.is_muted}
      on.click={settings.toggle_sound()}
    >
      <Icon name={if settings.is_muted { icons.volume_x } else { icons.volume_2 }}/>
    </button>
    <button class="small" on.click={@shows_instructions = true}>
      <Icon name={icons.book_open}/>"How to play"
    </button>
  </header>
  if @shows_instructions { <Instructions on.close={@shows_instructions = false}/> }
}

view Nights() {
  live number = address.night_number

  <nav aria-label="Nights">
    if @number > 1 {
      <a
        class="button ghost icon small"
        href="?night={@number - 1}"
        aria-label="Night {@number - 1}"
      >
        <Icon name={icons.chevron_left}/>
      </a>
    }
    <b>"Night {@number}"</b>
    if address.next_night is some(next) {
      <a class="button ghost icon small" href="?night={next}" aria-label="Night {next}">
        <Icon name={icons.chevron_right}/>
      </a>
    }
  </nav>
}
