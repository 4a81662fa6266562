// The book of reactions, which says what happens when any two substances meet.
import ./substance { Compound, Essence, Substance }

pub type Dye = red | yellow | blue
pub type Reaction = fizz | turn(Dye) | make(Compound)

// Every reaction, in the order that the book prints them.
pub const headings: List<Reaction> = [
  :turn(:red), :turn(:yellow), :turn(:blue), :fizz, :make(:pearl), :make(:quartz), :make(:star),
]

claim every reaction: Reaction { headings.has(reaction) }

const substance_count = 11

// A table of reactions that hasn't been checked, and so can't be played with.
pub type Draft { cells: [Reaction?; substance_count * substance_count] }

pub fn Draft.new() -> Draft { Draft { cells: [none; substance_count * substance_count] } }

// Both orders of a pair share one cell.
fn cell(a: Substance, b: Substance) -> Int {
  min(Int(a), Int(b)) * substance_count + max(Int(a), Int(b))
}

pub fn Draft.write(edit self, a: Substance, b: Substance, reaction: Reaction) {
  claim every x: Substance {
    every y: Substance {
      if a != b and ((x, y) == (a, b) or (x, y) == (b, a)) {
        @reaction(x, y) == reaction
      } else {
        @reaction(x, y) == (old self).reaction(x, y)
      }
    }
  }

  @cells[cell(a, b)] = reaction
}

pub fn Draft.reaction(self, a: Substance, b: Substance) -> Reaction? {
  if a == b { none } else { @cells[cell(a, b)] }
}

// What a substance is called once `a` and `b` have traded names.
fn renamed(substance: Substance, a: Substance, b: Substance) -> Substance {
  if substance == a { b } else if substance == b { a } else { substance }
}

// Whether the line for `x` and `y` would be wrong if `a` and `b` traded names.
fn Draft.exposes_trade(self, a: Substance, b: Substance, x: Substance, y: Substance) -> Bool {
  traded = @reaction(renamed(x, a, b), renamed(y, a, b))
  match (@reaction(x, y), traded) {
    (some(:make(before)), some(:make(after))) => renamed(before, a, b) != after
    else => @reaction(x, y) != traded
  }
}

fn Draft.tells_apart(self, a: Substance, b: Substance) -> Bool {
  claim a == b or result == not @are_twins(a, b)

  proof only_twins_trade_unnoticed(self, a, b)
  Substance.all.any(x => Substance.all.any(y => @exposes_trade(a, b, x, y)))
}

// Twins are two substances that could trade names without changing any reaction.
pub fn Draft.has_twins(self) -> Bool {
  claim result == any a: Substance {
    any b: Substance { a != b and @are_twins(a, b) }
  }

  Substance.all.any(a => Substance.all.any(b => a != b and not @tells_apart(a, b)))
}

// This says what twins are without renaming anything, so that it shares no slip with the check.
// They react alike with every third substance, and neither is made by any other pair.
spec fn Draft.are_twins(self, a: Substance, b: Substance) -> Bool {
  not makes_either(@reaction(a, b), a, b) and every x: Substance {
    if x != a and x != b {
      are_alike(@reaction(a, x), @reaction(b, x), a, b)
        and every y: Substance { y == a or y == b or not makes_either(@reaction(x, y), a, b) }
    }
  }
}

spec fn makes_either(reaction: Reaction?, a: Substance, b: Substance) -> Bool {
  reaction is some(:make(made)) and (made == a or made == b)
}

// Where one reaction makes one of the twins, the other has to make the other.
spec fn are_alike(first: Reaction?, second: Reaction?, a: Substance, b: Substance) -> Bool {
  if makes_either(first, a, b) {
    makes_either(second, a, b) and first != second
  } else {
    first == second
  }
}

proof fn only_twins_trade_unnoticed(draft: Draft, a: Substance, b: Substance) {
  spec is_unnoticed = every x: Substance {
    every y: Substance { not draft.exposes_trade(a, b, x, y) }
  }

  claim a == b or is_unnoticed == draft.are_twins(a, b)

  prove every x: Substance {
    every y: Substance { draft.reaction(x, y) == draft.reaction(y, x) }
  }

  if a != b and is_unnoticed {
    prove not draft.exposes_trade(a, b, a, b)
    prove every x: Substance { not draft.exposes_trade(a, b, a, x) }
  }
}

pub type Book { draft: Draft }
  claim not @draft.has_twins()
  claim every a: Substance {
    every b: Substance { a == b or not @draft.are_twins(a, b) }
  }

// This is the only way to get a Book.
pub fn bind(draft: Draft) -> Book? {
  claim (result is none) == draft.has_twins()
  claim if result is some(book) { book.draft == draft }

  if draft.has_twins() { none } else { Book { draft } }
}

pub fn Book.reaction(self, a: Substance, b: Substance) -> Reaction? { @draft.reaction(a, b) }

// The pairs that are printed under a reaction's heading.
pub fn Book.pairs_that(self, reaction: Reaction) -> List<(Substance, Substance)> {
  claim every a: Substance {
    every b: Substance {
      (result.has((a, b)) or result.has((b, a))) == (@reaction(a, b) == reaction)
    }
  }

  proof every_pair_is_listed()
  all_pairs().filter(((a, b)) => Int(a) < Int(b) and @reaction(a, b) == reaction)
}

fn all_pairs() -> List<(Substance, Substance)> {
  List.filled_by(
    substance_count * substance_count,
    i => (Substance.all[i / substance_count], Substance.all[i % substance_count]),
  )
}

proof fn every_pair_is_listed() {
  claim every a: Substance {
    every b: Substance { all_pairs().has((a, b)) }
  }

  prove every a: Substance {
    every b: Substance { all_pairs().has((a, b)) }
  } by {
    prove all_pairs()[Int(a) * substance_count + Int(b)] == (a, b)
  }
}

pub proof fn order_of_a_pair_is_irrelevant(book: Book, a: Substance, b: Substance) {
  claim book.reaction(a, b) == book.reaction(b, a)
  claim book.reaction(a, a) is none
}

// This is the harm that twins would do. No book has two essences that every other substance treats
// alike, which no meeting could tell apart.
pub proof fn no_two_essences_act_alike(book: Book, a: Essence, b: Essence) {
  require every x: Substance {
    x == a or x == b or book.reaction(a, x) == book.reaction(b, x)
  }

  claim a == b

  prove not book.draft.tells_apart(a, b)
}
