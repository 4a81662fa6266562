// Invents a book of reactions.
import random { Rng }
import ./book { Book, Draft, Reaction }
import ./substance { Essence, compounds, essences }

// The reactions that leave a mark on a drop, and make nothing new.
const marks: List<Reaction> = [:turn(:red), :turn(:yellow), :turn(:blue), :fizz]

// Of the 28 pairs of essences, 18 react. With so few pairs under each heading, one dish can rule a
// lot out.
const pairs_per_mark = 3
const recipes_per_compound = 2
const marks_per_compound = 3

// Writes drafts until one is fit to play with.
pub fn invent_book(edit rng: Rng) -> Book {
  loop {
    var draft = Draft()
    write_essences(edit draft, edit rng)
    write_compounds(edit draft, edit rng)
    if book.bind(draft) is some(bound) and has_distinct_profiles(bound) { return bound }
  }
}

fn write_essences(edit draft: Draft, edit rng: Rng) {
  var pairs = essences.flat_map(a => essences.filter(b => Int(a) < Int(b)).map(b => (a, b)))
  rng.shuffle(edit pairs)
  reactions = marks.flat_map(mark => List.filled(pairs_per_mark, mark))
    + compounds.flat_map(made => List.filled(recipes_per_compound, Reaction.make(made)))
  for i, reaction in reactions { draft.write(pairs[i].0, pairs[i].1, reaction) }
}

// Each compound leaves a different mark with three essences, and a fourth turns it into the next.
fn write_compounds(edit draft: Draft, edit rng: Rng) {
  for i, compound in compounds {
    next = compounds[(i + 1) % compounds.size]
    reactions = rng.sample(marks, marks_per_compound) + [Reaction.make(next)]
    for k, partner in rng.sample(essences, reactions.size) {
      draft.write(compound, partner, reactions[k])
    }
  }
}

// A book without twins could still let two pairs trade names at once, or three essences pass theirs
// around. That's impossible if no two essences are listed equally often under every heading.
fn has_distinct_profiles(bound: Book) -> Bool {
  Set.of(essences.map(essence => profile(bound, essence))).size == essences.size
}

fn profile(bound: Book, essence: Essence) -> List<Int> {
  book.headings.map(heading => essences.count(other => bound.reaction(essence, other) == heading))
}
