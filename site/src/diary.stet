// What's kept in the browser: the game of each night that's been played, and the settings. The
// steps for Undo aren't kept, but they're here so that no move can go around them.
import json { Json }
import router
import storage
import ./saving/keeper { Mergeable, keeper }
import ./rules/flow { Speed }
import ./rules/game { Game, Move }
import ./rules/merge { merged, merged_games }
import ./rules/undo_steps { UndoSteps }

type NightNumber = Int where 1 <= it < Int.max_value()

// Where the player stands with the news that their nights have been lost.
type Loss = announced | dismissed
Loss is Json

// `loss` is none unless this diary took the place of one that couldn't be read.
data Diary { last_played: Int = 1, games: Map<Int, Game> = Map(), loss: Loss? = none }
Diary is Json

Diary is Mergeable {
  fn merged(self, before: Diary, saved: Diary) -> Diary {
    Diary {
      last_played: merged(before.last_played, @last_played, saved.last_played),
      games: merged_games(before.games, @games, saved.games),
      loss: merged(before.loss, @loss, saved.loss),
    }
  }
}

data Settings { speed: Speed = :normal, is_muted: Bool = false }
Settings is Json

Settings is Mergeable {
  fn merged(self, before: Settings, saved: Settings) -> Settings {
    Settings {
      speed: merged(before.speed, @speed, saved.speed),
      is_muted: merged(before.is_muted, @is_muted, saved.is_muted),
    }
  }
}

// Every change goes through a keeper. The slots are named here, where their saved types are
// checked.
live diary_slot = storage.slot("diary", Diary {}, on.outside_change: catch_up())
live diary = keeper(@diary_slot, "diary", on.outside_change: catch_up())
live settings_slot = storage.slot("settings", Settings {})
live settings = keeper(@settings_slot, "settings")

// This is read once, so that playing in another tab doesn't change the night in this one.
var resumed_night = @diary.value.last_played

var steps = UndoSteps()

// A tab that read the diary before it was damaged still has its nights, and will save them again.
live starts_afresh = @diary_slot.is_unreadable and @diary_slot.found is none

// The night is in the address, so a link gives a friend the same puzzle.
pub live night_number = parse_night(router.query("night") else "") else @resumed_night
pub live next_night = night_after(@night_number)
pub live current = @diary.value.games.get(@night_number) else Game()
pub live can_undo = @steps.can_undo(@current)
pub live shows_loss = @starts_afresh or @diary.value.loss == Loss.announced
pub live speed = @settings.value.speed
pub live is_muted = @settings.value.is_muted

task put_night_in_address { router.replace("?night={@night_number}") }

task forget_steps {
  restart on @night_number

  @steps = UndoSteps()
}

fn catch_up() { @steps.catch_up(@current.draft()) }

fn parse_night(text: Str) -> Int? { NightNumber.of(try text.to_int()) }

fn night_after(number: Int) -> Int? { NightNumber.of(try number.checked_add(1)) }

// The moves are one action, so they're one step for Undo.
pub fn play(moves: [Move]) {
  before = save(moves)
  @steps.record(before.draft(), @current.draft())
}

pub fn undo() {
  // A tab that was frozen may not have heard that the game has changed.
  @diary.read_again()
  if @steps.undo(@current) is some(draft) { _ = save([:restore(draft)]) }
}

// Returns false, with nothing handed in, if the saved game is no longer the one that was agreed to.
pub fn hand_in(agreed: Game) -> Bool { save([:hand_in(agreed)]) == agreed }

// The moves are made in the newest saved game, so two tabs can't each run the same pane. Returns
// that game as it was before them.
fn save(moves: [Move]) -> Game {
  @settings.retry()
  (number, is_afresh) = (@night_number, @starts_afresh)
  @diary.change(it => {
    if is_afresh and it == Diary {} { it.loss = :announced }
    it.last_played = number
    edit game = it.games.get_or_insert(number, Game())
    before = game
    for move in moves { game.play(move) }

    before
  })
}

pub fn dismiss_loss() { @diary.change(it => it.loss = :dismissed) }

pub fn set_speed(chosen: Speed) { change_settings(it => it.speed = chosen) }
pub fn toggle_sound() { change_settings(it => it.is_muted = not it.is_muted) }

// The diary and the settings share one warning, so saving either one tries the other too.
fn change_settings(make_change: pure fn(edit Settings)) {
  @diary.retry()
  @settings.change(make_change)
}
