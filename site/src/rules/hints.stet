// The cat's hints. They come from the ways that the dishes leave, and not from the shelf.
import ./clues { Clue, observe, only_the_dishes_rule_out_a_shelf }
import ./night { Bottle, Night, bottles }
import ./notes { Labels, Notes }
import ./substance { Essence, essences }

// All that one bottle could still hold.
pub data Hint { bottle: Bottle, possible: List<Essence> }

// In a clash the notes can't all be right, though each bottle's could be.
pub type Reply = hint(Hint) | clash | nothing_to_add

// The essences that a bottle has in some list of labels, alphabetically.
pub fn essences_of(bottle: Bottle, listed: [Labels]) -> List<Essence> {
  claim every essence in essences {
    result.has(essence) == (any labels in listed { labels[bottle] == essence })
  }

  essences.filter(essence => listed.any(labels => labels[bottle] == essence))
}

fn hint_about(bottle: Bottle, ways: [Labels]) -> Hint {
  Hint { bottle, possible: essences_of(bottle, ways) }
}

// Whether the bottle's own label or crosses rule out all that it could hold.
pub fn Hint.corrects(self, notes: Notes) -> Bool {
  if notes.labels[@bottle] is some(label) { return not @possible.has(label) }
  @possible.all(essence => notes.mark(@bottle, essence) == :crossed)
}

fn Hint.adds_to(self, notes: Notes) -> Bool {
  if @possible is [only] { return notes.labels[@bottle] != only }
  essences.any(essence => notes.allows(@bottle, essence) and not @possible.has(essence))
}

// Mistakes come first, and then whichever bottle is nearest to being named.
fn most_useful(ways: [Labels], notes: Notes) -> Bottle? {
  all = bottles.map(bottle => hint_about(bottle, ways))
  if all.first_where(hint => hint.corrects(notes)) is some(hint) { return hint.bottle }
  all.filter(hint => hint.adds_to(notes)).min_by(hint => hint.possible.size)?.bottle
}

fn agree(notes: Notes, labels: Labels) -> Bool {
  claim result == bears_out(labels, notes)

  bottles.all(bottle => labels[bottle] is some(essence) and notes.allows(bottle, essence))
}

// Whether one of the ways that are left puts each label just where the notes do, and has nothing
// that they cross out.
spec fn could_be_right(notes: Notes, ways: [Labels]) -> Bool {
  any labels in ways { bears_out(labels, notes) }
}

spec fn bears_out(labels: Labels, notes: Notes) -> Bool {
  every bottle: Bottle {
    labels[bottle] is some(essence)
      and notes.mark(bottle, essence) != :crossed
      and (notes.labels[bottle] is none or notes.labels[bottle] == essence)
      and every other: Bottle { other == bottle or notes.labels[other] != essence }
  }
}

pub fn reply(ways: [Labels], notes: Notes) -> Reply {
  // A hint never rules out an essence that's still possible, and never offers one that isn't.
  claim if result is :hint(hint) {
    every essence in essences {
      hint.possible.has(essence) == (any labels in ways { labels[hint.bottle] == essence })
    }
  }

  // The cat gives no hint only if all that the notes leave open is still possible.
  claim if result is not :hint(_) {
    every bottle in bottles {
      every essence in essences {
        not notes.allows(bottle, essence) or any labels in ways { labels[bottle] == essence }
      }
    }
  }

  // It never passes notes that can't be right, and never finds a clash in those that could be.
  claim if result is :nothing_to_add { could_be_right(notes, ways) }
  claim if result is :clash { not could_be_right(notes, ways) }

  if most_useful(ways, notes) is some(bottle) { return :hint(hint_about(bottle, ways)) }
  if ways.any(labels => agree(notes, labels)) { :nothing_to_add } else { :clash }
}

// This is the harm that a bad hint would do. Whatever the notes say, the cat never rules out what a
// bottle really holds.
pub proof fn the_cat_never_lies(night: Night, found: [Clue], notes: Notes, hint: Hint) {
  require every clue in found { observe(night, clue.dish, clue.dots) == clue }
  require reply(clues.ways_left(night.book, found), notes) == Reply.hint(hint)

  claim hint.possible.has(night.shelf.contents[hint.bottle])

  held = night.shelf.contents
  truth: Labels = [held[0], held[1], held[2], held[3], held[4], held[5], held[6], held[7]]
  only_the_dishes_rule_out_a_shelf(night, found, truth)
}

// A hint crosses out just what its bottle can't hold, and labels it if only one essence is left.
spec fn Hint.is_written(self, notes: Notes, essence: Essence) -> Bool {
  mark = notes.mark(@bottle, essence)
  (mark == :crossed) != @possible.has(essence) and (@possible != [essence] or mark == :labeled)
}

// The other bottles keep their marks, except for a label that the hint needs for its own.
spec fn Hint.spares_others(self, before: Notes, after: Notes) -> Bool {
  every row: Bottle {
    every column: Essence {
      was = before.mark(row, column)
      row == @bottle
        or after.mark(row, column) == was
        or (was == :labeled and @possible == [column])
    }
  }
}

pub spec fn Hint.is_taken(self, before: Notes, after: Notes) -> Bool {
  @spares_others(before, after) and every essence in essences { @is_written(after, essence) }
}

pub fn Hint.write_in(self, edit notes: Notes) {
  claim @is_taken(old notes, notes)

  for essence in essences {
    if not @possible.has(essence) {
      notes.set_mark(@bottle, essence, :crossed)
    } else if @possible.size == 1 {
      notes.set_mark(@bottle, essence, :labeled)
    } else if notes.mark(@bottle, essence) == :crossed {
      notes.set_mark(@bottle, essence, :blank)
    }
  }
}
