// The steps that Undo can take back. Each is the notes as they were before one action.
import extra/undo
import ./notes { Notes }

// `latest` is the notes that the steps lead up to.
pub type UndoSteps { earlier: undo.History<Notes>, latest: Notes }
  claim @earlier.max_steps == Size.largest()

pub fn UndoSteps.new() -> UndoSteps {
  claim not result.can_undo()

  UndoSteps { earlier: undo.History<Notes>.new(max_steps: Size.largest()), latest: Notes() }
}

pub fn UndoSteps.can_undo(self) -> Bool { @earlier.can_undo() }

// Notes that have changed without a step are another tab's work, which Undo mustn't erase.
pub fn UndoSteps.catch_up(edit self, notes: Notes) {
  claim @latest == notes
  claim if notes == old @latest { identical(self, old self) } else { not @can_undo() }

  if notes == @latest { return }
  @earlier.clear()
  @latest = notes
}

pub fn UndoSteps.record(edit self, before: Notes, after: Notes) {
  claim @latest == after
  claim if before == after == old @latest { identical(self, old self) }

  @catch_up(before)
  if after == before { return }
  @earlier.record(before)
  @latest = after
}

// Returns the notes to go back to, if there's a step.
pub fn UndoSteps.undo(edit self) -> Notes? {
  claim if (old self).can_undo() { result == @latest } else { result is none }

  if @earlier.undo(edit @latest) { @latest } else { none }
}

// Whatever steps there were, Undo gives back just the notes from before the last.
pub proof fn undo_takes_back_one_step(steps: UndoSteps, before: Notes, after: Notes) {
  require before != after
  claim undone(steps, before, after) == before
}

fn undone(take steps: UndoSteps, before: Notes, after: Notes) -> Notes? {
  steps.record(before, after)
  steps.undo()
}
