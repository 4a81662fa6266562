import ./notes { Mark }

const in_order: Labels = [:ash, :brine, :cinder, :dusk, :echo, :fable, :gloam, :hush]
const swapped: Labels = [:brine, :ash, :cinder, :dusk, :echo, :fable, :gloam, :hush]

test "a certain bottle is named before a doubtful one, and a mistake before either" {
  var notes = Notes()
  expect reply([in_order, swapped], notes) == :hint(Hint { bottle: 2, possible: [:cinder] })
  notes.set_mark(1, :hush, :labeled)
  expect reply([in_order, swapped], notes) == :hint(Hint { bottle: 1, possible: [:ash, :brine] })
}

test "from any notes, eight hints say all that's known" (marks: List<(Bottle, Essence, Mark)>) {
  var notes = Notes()
  for (bottle, essence, mark) in marks { notes.set_mark(bottle, essence, mark) }
  for _ in 0..8 {
    :hint(hint) = reply([in_order, swapped], notes) else break
    hint.write_in(edit notes)
  }

  expect reply([in_order, swapped], notes) is not :hint(_)
  expect notes.labels[2..] == in_order[2..]
}

test "a cross and a label that could each be right can still clash" {
  var notes = Notes()
  for bottle in 2..8 { notes.set_mark(bottle, essences[bottle], :labeled) }
  notes.set_mark(0, :ash, :labeled)
  expect reply([in_order, swapped], notes) == :nothing_to_add
  notes.set_mark(1, :brine, :crossed)
  expect reply([in_order, swapped], notes) == :clash
}
