// The saved game of each night that's been played.
import ../rules/game { Game }
import ./loss
import ./slots

pub live last_played = slots.diary.value.last_played

pub fn game_of(night: Int) -> Game { slots.diary.value.games.get(night) else Game() }

pub fn read_again() { slots.diary.read_again() }

// The change is made in the newest saved game, so two tabs can't each run the same pane.
pub fn change_game<R: Owned>(night: Int, make_change: pure fn(edit Game) -> R) -> R {
  is_lost = slots.is_diary_lost
  slots.change_diary(it => {
    if is_lost { loss.record_in(edit it) }
    it.last_played = night
    make_change(edit it.games.get_or_insert(night, Game()))
  })
}
