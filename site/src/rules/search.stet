// The search for labels, which takes a bottle at a time. Its proof is below the code.
part of clues

fn search(book: Book, clues: [Clue], order: [Bottle], notes: Notes) -> List<Labels> {
  proved require order.all_distinct(bottle => bottle)
  claim every labels: Labels {
    result.has(labels) == fits(book, clues, order, notes, labels)
  }

  claim result.all_distinct(labels => labels)

  var found: List<Labels> = [[none; bottle_count]]
  for at, bottle in order {
    invariant every labels: Labels {
      found.has(labels) == fits(book, clues, order[..at], notes, labels)
    }

    proof one_more_bottle(book, clues, order[..at], order[..at + 1], bottle, notes, found)
    found = extend_all(found, bottle, notes)
    drop_refuted(book, clues, bottle, edit found)
  }

  found
}

// Each way to add a label for this bottle to each of those found so far.
fn extend_all(found: [Labels], bottle: Bottle, notes: Notes) -> List<Labels> {
  proved require found.all_distinct(labels => labels)
  proved require every labels in found { labels[bottle] is none }
  claim every labels: Labels { result.has(labels) == extends(found, bottle, notes, labels) }
  claim result.all_distinct(labels => labels)

  choices = essences.filter(essence => notes.allows(bottle, essence))
  var extended = List<Labels>()
  for at, partial in found {
    invariant every labels: Labels {
      extended.has(labels) == extends(found[..at], bottle, notes, labels)
    }

    invariant extended.all_distinct(labels => labels)

    prove not found[..at].has(partial)

    extended.append(extensions(partial, bottle, choices))
  }

  extended
}

fn extensions(labels: Labels, bottle: Bottle, choices: [Essence]) -> List<Labels> {
  proved require labels[bottle] is none and choices.all_distinct(essence => essence)
  claim every other: Labels {
    result.has(other)
      == (other[bottle] is some(essence)
        and choices.has(essence)
        and not labels.has(essence)
        and peeled(other, bottle) == labels)
  }

  claim result.all_distinct(other => other)

  choices.filter(essence => not labels.has(essence)).map(essence => {
    var extended = labels
    extended[bottle] = essence
    extended
  })
}

// Only a clue with the newest bottle in it can refute what it didn't before.
fn drop_refuted(book: Book, clues: [Clue], bottle: Bottle, edit found: List<Labels>) {
  proved require found.all_distinct(labels => labels)
  claim every labels: Labels {
    found.has(labels)
      == ((old found).has(labels) and every clue in clues {
        not clue.dots.has(bottle) or not is_refuted(book, labels, clue)
      })
  }

  claim found.all_distinct(labels => labels)

  for clue in clues {
    if clue.dots.has(bottle) { found.retain(labels => not clue.refutes(book, labels)) }
  }
}

fn Clue.refutes(self, book: Book, labels: Labels) -> Bool {
  claim result == is_refuted(book, labels, self)

  @is_covered_by(labels) and @imagine(book, labels).dish() != @look
}

// Whether just the bottles that are done have labels, all different and all allowed by the notes.
spec fn labels_just(done: [Bottle], notes: Notes, labels: Labels) -> Bool {
  has_no_repeats(labels) and every bottle: Bottle {
    match labels[bottle] {
      some(essence) => done.has(bottle) and notes.allows(bottle, essence)
      none => not done.has(bottle)
    }
  }
}

spec fn is_refuted(book: Book, labels: Labels, clue: Clue) -> Bool {
  covers(labels, clue) and not explains(book, labels, clue)
}

// Whether the search should still have these labels, once these bottles are done.
spec fn fits(book: Book, clues: [Clue], done: [Bottle], notes: Notes, labels: Labels) -> Bool {
  labels_just(done, notes, labels) and every clue in clues { not is_refuted(book, labels, clue) }
}

spec fn peeled(labels: Labels, bottle: Bottle) -> Labels { labels.with_item_at(bottle, none) }

spec fn extends(found: [Labels], bottle: Bottle, notes: Notes, labels: Labels) -> Bool {
  labels[bottle] is some(essence)
    and notes.allows(bottle, essence)
    and not peeled(labels, bottle).has(essence)
    and found.has(peeled(labels, bottle))
}

// What fits with one more bottle is what fitted before, extended, less what that bottle's clues
// refute.
proof fn one_more_bottle(
  book: Book,
  clues: [Clue],
  done: [Bottle],
  next: [Bottle],
  bottle: Bottle,
  notes: Notes,
  found: [Labels],
) {
  require next == done + [bottle] and not done.has(bottle)
  require every labels: Labels { found.has(labels) == fits(book, clues, done, notes, labels) }
  claim every labels: Labels {
    fits(book, clues, next, notes, labels)
      == (extends(found, bottle, notes, labels) and every clue in clues {
        not clue.dots.has(bottle) or not is_refuted(book, labels, clue)
      })
  } by {
    one_more_label(done, next, bottle, notes, labels)

    // Peeling a bottle's label uncovers the clues that it's in, and leaves the others as they were.
    prove every clue in clues {
      is_refuted(book, peeled(labels, bottle), clue)
        == (not clue.dots.has(bottle) and is_refuted(book, labels, clue))
    }
  }
}

proof fn one_more_label(
  done: [Bottle],
  next: [Bottle],
  bottle: Bottle,
  notes: Notes,
  labels: Labels,
) {
  require next == done + [bottle] and not done.has(bottle)
  claim labels_just(next, notes, labels)
    == (labels[bottle] is some(essence)
      and notes.allows(bottle, essence)
      and not peeled(labels, bottle).has(essence)
      and labels_just(done, notes, peeled(labels, bottle)))
}
