// The steps that Undo can take back. Each is the dots and notes as they were before one action.
import ./game { Draft, Game }

// `latest` is the draft that the steps lead up to.
pub type UndoSteps { earlier: List<Draft>, latest: Draft }

pub fn UndoSteps.new() -> UndoSteps {
  claim result.earlier.is_empty()

  UndoSteps { earlier: [], latest: Game().draft() }
}

// The position of the step to take back. One on a pane that has since been released would change
// nothing, so it's passed over.
fn UndoSteps.newest(self, game: Game) -> Int? {
  if game.is_over or game.draft() != @latest { return none }
  @earlier.find_last_where(draft => game.restorable(draft) != @latest)
}

pub fn UndoSteps.can_undo(self, game: Game) -> Bool { @newest(game) is not none }

// A draft that has changed without a step is another tab's work, which Undo mustn't erase.
pub fn UndoSteps.catch_up(edit self, draft: Draft) {
  claim @latest == draft
  claim if draft == old @latest { identical(self, old self) } else { @earlier.is_empty() }

  if draft == @latest { return }
  @earlier.clear()
  @latest = draft
}

pub fn UndoSteps.record(edit self, before: Draft, after: Draft) {
  claim @latest == after
  claim if before == after == old @latest { identical(self, old self) }

  @catch_up(before)
  if after == before { return }
  @earlier.push(before)
  @latest = after
}

// Returns the draft to go back to, if there's a step.
pub fn UndoSteps.undo(edit self, game: Game) -> Draft? {
  claim if (old self).can_undo(game) { result == @latest } else { result is none }

  step = try @newest(game)
  @latest = game.restorable(@earlier[step])
  @earlier.truncate(step)
  @latest
}

// Whatever steps there were, Undo gives back just the dots and notes from before the last.
pub proof fn undo_takes_back_one_step(steps: UndoSteps, before: Draft, after: Game) {
  require before != after.draft() and after.restorable(before) == before and not after.is_over
  claim undone(steps, before, after) == before
}

fn undone(take steps: UndoSteps, before: Draft, after: Game) -> Draft? {
  steps.record(before, after.draft())
  steps.undo(after)
}
