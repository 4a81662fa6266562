// The cat's hints. They come from the solutions that the dishes leave, and not from the shelf.
import ./night { Bottle, bottles }
import ./notes { Labels, Notes }
import ./substance { Essence, essences }

// All that one bottle could still hold.
pub data Hint { bottle: Bottle, possible: List<Essence> }

fn hint_about(bottle: Bottle, solutions: [Labels]) -> Hint {
  possible = essences.filter(essence => solutions.any(labels => labels[bottle] == essence))
  Hint { bottle, possible }
}

// Whether the bottle's own label or crosses rule out all that it could hold.
pub fn Hint.corrects(self, notes: Notes) -> Bool {
  if notes.labels[@bottle] is some(label) { return not @possible.has(label) }
  @possible.all(essence => notes.mark(@bottle, essence) == :crossed)
}

fn Hint.adds_to(self, notes: Notes) -> Bool {
  if @possible is [only] { return notes.labels[@bottle] != only }
  essences.any(essence => notes.allows(@bottle, essence) and not @possible.has(essence))
}

// Mistakes come first, and then whichever bottle is nearest to being named.
fn most_useful(solutions: [Labels], notes: Notes) -> Bottle? {
  all = bottles.map(bottle => hint_about(bottle, solutions))
  if all.first_where(hint => hint.corrects(notes)) is some(hint) { return hint.bottle }
  all.filter(hint => hint.adds_to(notes)).min_by(hint => hint.possible.size)?.bottle
}

pub fn next_hint(solutions: [Labels], notes: Notes) -> Hint? {
  // A hint never rules out an essence that's still possible, and never offers one that isn't.
  claim if result is some(hint) {
    every essence in essences {
      hint.possible.has(essence) == (any labels in solutions { labels[hint.bottle] == essence })
    }
  }

  hint_about(try most_useful(solutions, notes), solutions)
}

pub fn Hint.write_in(self, edit notes: Notes) {
  for essence in essences {
    if not @possible.has(essence) {
      notes.set_mark(@bottle, essence, :crossed)
    } else if @possible.size == 1 {
      notes.set_mark(@bottle, essence, :labeled)
    } else if notes.mark(@bottle, essence) == :crossed {
      notes.set_mark(@bottle, essence, :blank)
    }
  }
}
