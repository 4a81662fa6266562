// What's kept in the browser: the game of each night that's been played, and the settings.
import json { Json }
import router
import storage
import ./rules/flow { Speed }
import ./rules/game { Game, Move }

data Diary { last_played: Int = 1, games: Map<Int, Game> = Map() }
Diary is Json

data Settings { speed: Speed = :normal, is_muted: Bool = false }
Settings is Json

live diary = storage.slot("diary", Diary {})
live settings = storage.slot("settings", Settings {})

// This is read once, so that playing in another tab doesn't change the night in this one.
var resumed_night = @diary.value.last_played

// The night is in the address, so a link gives a friend the same puzzle.
pub live night_number = parse_night(router.query("night") else "") else @resumed_night
pub live current = @diary.value.games.get(@night_number) else Game()
pub live speed = @settings.value.speed
pub live is_muted = @settings.value.is_muted

task put_night_in_address { router.replace("?night={@night_number}") }

fn parse_night(text: Str) -> Int? {
  number = try text.to_int()
  if 1 <= number < Int.max_value() { number } else { none }
}

// The move is made in the newest saved game, so two tabs can't each run the same pane.
pub fn play(move: Move) {
  number = @night_number
  @diary.change(it => {
    it.last_played = number
    it.games.get_or_insert(number, Game()).play(move)
  })
}

pub fn set_speed(chosen: Speed) { @settings.change(it => it.speed = chosen) }
pub fn toggle_sound() { @settings.change(it => it.is_muted = not it.is_muted) }
