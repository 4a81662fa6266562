// The values that are kept in the browser, and how each is merged with another tab's. Players have
// these saved, so the names of their fields and cases have to stay.
import json { Json }
import ../rules/flow { Speed }
import ../rules/game { Game }
import ../rules/merge { merged, merged_games }
import ./keeper { Mergeable }

// Where the player stands with the news that their nights have been lost.
pub type Loss = announced | dismissed
pub Loss is Json

// `loss` is none unless this diary took the place of one that couldn't be read.
pub data Diary { last_played: Int = 1, games: Map<Int, Game> = Map(), loss: Loss? = none }
pub Diary is Json

pub Diary is Mergeable {
  fn merged(self, before: Diary, saved: Diary) -> Diary {
    Diary {
      last_played: merged(before.last_played, @last_played, saved.last_played),
      games: merged_games(before.games, @games, saved.games),
      loss: merged(before.loss, @loss, saved.loss),
    }
  }
}

pub data Settings { speed: Speed = :normal, is_muted: Bool = false }
pub Settings is Json

pub Settings is Mergeable {
  fn merged(self, before: Settings, saved: Settings) -> Settings {
    Settings {
      speed: merged(before.speed, @speed, saved.speed),
      is_muted: merged(before.is_muted, @is_muted, saved.is_muted),
    }
  }
}
