// Invents a book of reactions.
import random { Rng }
import ./book { Book, Draft, Reaction }
import ./substance { Essence, compounds, essences }

// The reactions that leave a mark on a drop, and make nothing new.
const marks: List<Reaction> = [:turn(:red), :turn(:yellow), :turn(:blue), :fizz]

// Of the 28 pairs of essences, 18 react. With so few pairs under each heading, one dish can rule a
// lot out.
const pairs_per_mark = 3
const recipes_per_compound = 2
const marks_per_compound = 3

// Writes drafts until one is fit to play with.
pub fn invent_book(edit rng: Rng) -> Book {
  // However the essences' names are shuffled, some line of the book would be wrong.
  claim every names: List<Essence> { names == essences or not reads_the_same(result, names) }

  loop {
    var draft = Draft()
    write_essences(edit draft, edit rng)
    write_compounds(edit draft, edit rng)
    if book.bind(draft) is some(bound) and has_distinct_profiles(bound) { return bound }
  }
}

fn write_essences(edit draft: Draft, edit rng: Rng) {
  var pairs = essences.flat_map(a => essences.filter(b => Int(a) < Int(b)).map(b => (a, b)))
  rng.shuffle(edit pairs)
  reactions = marks.flat_map(mark => List.filled(pairs_per_mark, mark))
    + compounds.flat_map(made => List.filled(recipes_per_compound, Reaction.make(made)))
  for i, reaction in reactions { draft.write(pairs[i].0, pairs[i].1, reaction) }
}

// Each compound leaves a different mark with three essences, and a fourth turns it into the next.
fn write_compounds(edit draft: Draft, edit rng: Rng) {
  for i, compound in compounds {
    next = compounds[(i + 1) % compounds.size]
    reactions = rng.sample(marks, marks_per_compound) + [Reaction.make(next)]
    for k, partner in rng.sample(essences, reactions.size) {
      draft.write(compound, partner, reactions[k])
    }
  }
}

// `names` has a new name for each essence, in order.
spec fn reads_the_same(bound: Book, names: [Essence]) -> Bool {
  is_permutation(names, essences) and every i, a in essences {
    every k, b in essences { bound.reaction(a, b) == bound.reaction(names[i], names[k]) }
  }
}

// A book without twins could still let two pairs trade names at once, or three essences pass theirs
// around. That's impossible if no two essences are listed equally often under every heading.
fn has_distinct_profiles(bound: Book) -> Bool {
  claim if result {
    every names: List<Essence> { names == essences or not reads_the_same(bound, names) }
  }

  prove every names: List<Essence> {
    every i in 0..essences.size {
      if reads_the_same(bound, names) { profile(bound, essences[i]) == profile(bound, names[i]) }
    }
  } by {
    shuffle_keeps_profile(bound, names, i)
  }

  Set.of(essences.map(essence => profile(bound, essence))).size == essences.size
}

fn profile(bound: Book, essence: Essence) -> List<Int> {
  book.headings.map(heading => essences.count(other => bound.reaction(essence, other) == heading))
}

proof fn shuffle_keeps_profile(bound: Book, names: [Essence], i: Int) {
  require reads_the_same(bound, names) and 0 <= i < essences.size
  claim profile(bound, essences[i]) == profile(bound, names[i])

  prove every heading in book.headings {
    essences.count(other => bound.reaction(essences[i], other) == heading)
      == essences.count(other => bound.reaction(names[i], other) == heading)
  } by {
    counts_match(bound, essences[i], essences, names[i], names, heading)
  }
}

proof fn counts_match(
  bound: Book,
  a: Essence,
  xs: [Essence],
  b: Essence,
  ys: [Essence],
  heading: Reaction,
) {
  require xs.size == ys.size
    and every k, x in xs { bound.reaction(a, x) == bound.reaction(b, ys[k]) }
  claim xs.count(other => bound.reaction(a, other) == heading)
    == ys.count(other => bound.reaction(b, other) == heading)

  if xs.size > 0 {
    counts_match(bound, a, xs[..xs.size - 1], b, ys[..ys.size - 1], heading)
  }
}
