import ./substance { Substance }

// Counts the ways to hand out the remaining names so that the book reads as it did.
fn count_renamings(bound: Book, names: List<Essence>) -> Int {
  if names.size == essences.size { return 1 }
  next = essences[names.size]
  var count = 0
  for name in essences {
    if names.has(name) { continue }
    before = essences[..names.size].map(other => bound.reaction(next, other))
    after = names.map(other => bound.reaction(name, other))
    if before == after { count += count_renamings(bound, names + [name]) }
  }

  count
}

test "no shuffle of the essences' names leaves an invented book the same" (seed: u32) {
  var rng = random.new(seed)
  expect count_renamings(invent_book(edit rng), []) == 1
}

test "a book that reads the same backward is rejected, though it has no twins" {
  var draft = Draft()
  for i in 0..10 { draft.write(Substance.all[i], Substance.all[i + 1], :fizz) }
  expect not has_distinct_profiles(book.bind(draft) else panic("it has no twins"))
}

test "a book has 30 reactions, and every compound can be made and reacts again" (seed: u32) {
  var rng = random.new(seed)
  bound = invent_book(edit rng)
  expect book.headings.sum(heading => bound.pairs_that(heading).size) == 30
  for compound in compounds {
    expect bound.pairs_that(:make(compound)).size == 3
    expect essences.count(essence => bound.reaction(compound, essence) is not none) == 4
  }
}
