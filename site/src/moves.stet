// Making moves in tonight's game, and taking them back. package.stet lets only this file change a
// saved game, so no move can go around the steps for Undo.
import ./address
import ./rules/game { Game, Move }
import ./rules/undo_steps { UndoSteps }
import ./saving/diary

var steps = UndoSteps()

pub live current = diary.game_of(address.night_number)
pub live can_undo = @steps.can_undo(@current)

task forget_steps {
  restart on address.night_number

  @steps = UndoSteps()
}

// Forgets the steps if another tab has changed the dots or the notes.
pub fn catch_up() { @steps.catch_up(@current.snapshot()) }

// The moves are one action, so they're one step for Undo. That starts from the game that they were
// made in, which may be newer than the one that this tab was showing.
pub fn play(moves: [Move]) {
  before = diary.change_game(address.night_number, game => {
    unplayed = game.snapshot()
    for move in moves { game.play(move) }

    unplayed
  })

  @steps.record(before, @current.snapshot())
}

pub fn undo() {
  // A tab that was frozen may not have heard that the game has changed.
  diary.read_again()
  snapshot = @steps.undo(@current) else return
  diary.change_game(address.night_number, game => game.play(:restore(snapshot)))
}

// Returns false, with nothing handed in, if the saved game is no longer the one that was agreed to.
pub fn hand_in(agreed: Game) -> Bool {
  diary.change_game(address.night_number, game => {
    is_unchanged = game == agreed
    game.play(:hand_in(agreed))
    is_unchanged
  })
}
