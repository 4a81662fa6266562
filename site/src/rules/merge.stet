// How a tab's unsaved changes are put together with what other tabs have saved meanwhile. `ours`
// is what the tab made of `before`, and `saved` is what's there now.
import ./game { Game }

// The game of each night that's been played.
pub type Games = Map<Int, Game>

pub fn merged<T: Equal + Copy>(before: T, ours: T, saved: T) -> T {
  if saved == before { ours } else { saved }
}

pub fn merged_games(before: Games, ours: Games, saved: Games) -> Games {
  // No saved night is lost, and a game that another tab changed stands.
  claim every night, game in saved {
    result.has(night) and (game == game_of(before, night) or result.get(night) == game)
  }

  // A night that this tab changed is kept, unless another tab has saved a change to it.
  claim every night, game in ours {
    if game != game_of(before, night) {
      result.get(night) == game or (saved.has(night) and saved.get(night) != game_of(before, night))
    }
  }

  // Any other night is just as it's saved.
  claim every night: Int {
    if not ours.has(night) or ours.get(night) == game_of(before, night) {
      result.get(night) == saved.get(night)
    }
  }

  var games = saved
  for night, game in ours {
    was = game_of(before, night)
    if game != was and (saved.get(night) else was) == was { games[night] = game }
  }

  games
}

fn game_of(games: Games, night: Int) -> Game { games.get(night) else Game() }
