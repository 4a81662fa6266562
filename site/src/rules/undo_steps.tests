import ./substance { essences }

test "there's no limit to how far back Undo goes" {
  var steps = UndoSteps(), notes = Notes(), earlier = List<Notes>()
  for i in 0..2500 {
    earlier.push(notes)
    notes.set_mark(i % 7, essences[i % 8], :labeled)
    steps.record(earlier[i], notes)
  }

  for before in reverse earlier { expect steps.undo() == before }
  expect steps.undo() is none
}
