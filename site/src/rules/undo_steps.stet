// The steps that Undo can take back. Each is the dots and notes as they were before one action.
import ./game { Game, Move, Snapshot }
import ./panes { Dish, pane_of }

// `latest` is the snapshot that the steps lead up to.
pub type UndoSteps { earlier: List<Snapshot>, latest: Snapshot }

pub fn UndoSteps.new() -> UndoSteps {
  claim result.earlier.is_empty()

  UndoSteps { earlier: [], latest: Game().snapshot() }
}

// The position of the step to take back. One on a pane that has since been released would change
// nothing, so it's passed over.
fn UndoSteps.newest(self, game: Game) -> Int? {
  if game.is_over or game.snapshot() != @latest { return none }
  @earlier.find_last_where(snapshot => game.restorable(snapshot) != @latest)
}

pub fn UndoSteps.can_undo(self, game: Game) -> Bool { @newest(game) is not none }

// A snapshot that has changed without a step is another tab's work, which Undo mustn't erase.
pub fn UndoSteps.catch_up(edit self, snapshot: Snapshot) {
  claim @latest == snapshot
  claim if snapshot == old @latest { identical(self, old self) } else { @earlier.is_empty() }

  if snapshot == @latest { return }
  @earlier.clear()
  @latest = snapshot
}

pub fn UndoSteps.record(edit self, before: Snapshot, after: Snapshot) {
  claim @latest == after
  claim if before == after == old @latest { identical(self, old self) }
  claim if before == old @latest and after != before { @earlier == old @earlier + [before] }
  claim if before != old @latest {
    @earlier.size == if after == before { 0 } else { 1 }
  }

  @catch_up(before)
  if after == before { return }
  @earlier.push(before)
  @latest = after
}

// Returns the snapshot to go back to, if there's a step.
pub fn UndoSteps.undo(edit self, game: Game) -> Snapshot? {
  claim if (old self).can_undo(game) { result == @latest } else { result is none }

  step = try @newest(game)
  @latest = game.restorable(@earlier[step])
  @earlier.truncate(step)
  @latest
}

// Undo is enabled just when pressing it would change a dot or a note.
pub proof fn undo_is_never_idle(steps: UndoSteps, game: Game) {
  claim steps.can_undo(game) == (undone(steps, game).game.snapshot() != game.snapshot())
}

// Whatever steps there were, Undo takes back just the last move, and leaves those steps to go on.
pub proof fn undo_takes_back_one_step(steps: UndoSteps, game: Game, move: Move) {
  after = played(steps, game, move)
  back = undone(after.steps, after.game)
  claim if after.game.snapshot() != game.snapshot() {
    back.game.snapshot() == game.snapshot()
      and (steps.latest != game.snapshot() or back.steps == steps)
  }
}

// Whatever has been released since, Undo changes only what one step changed, and puts all of that
// back but a released pane's dots. The newer steps that it drops had nothing left to take back.
pub proof fn undo_keeps_to_one_step(steps: UndoSteps, game: Game) {
  back = undone(steps, game)
  step = back.steps.earlier.size
  claim if steps.can_undo(game) {
    step < steps.earlier.size
      and back.steps.earlier == steps.earlier[..step]
      and back.steps.latest == back.game.snapshot()
      and stands_at(back.game, steps.earlier[step])
      and every newer in step + 1..=steps.earlier.size {
        stands_at(game, steps.earlier.get(newer) else steps.latest)
      }
  }

  // No step is out of reach while it has something to take back.
  claim if not game.is_over and game.snapshot() == steps.latest and not steps.can_undo(game) {
    every snapshot in steps.earlier { stands_at(game, snapshot) }
  }
}

// The game has the snapshot's notes, and its dots on every pane that hasn't been released.
spec fn stands_at(game: Game, snapshot: Snapshot) -> Bool {
  game.notes == snapshot.notes and every dish: Dish {
    game.is_spent(pane_of(dish)) or game.dots[dish] == snapshot.dots[dish]
  }
}

data Outcome { steps: UndoSteps, game: Game }

// These two do what the diary does for a move and for Undo.
fn played(take steps: UndoSteps, take game: Game, move: Move) -> Outcome {
  before = game.snapshot()
  game.play(move)
  steps.record(before, game.snapshot())
  Outcome { steps, game }
}

fn undone(take steps: UndoSteps, take game: Game) -> Outcome {
  if steps.undo(game) is some(snapshot) { game.play(:restore(snapshot)) }
  Outcome { steps, game }
}
