// What the dishes say about the bottles. Only `pour` sees the shelf, so nothing that's deduced here
// can come from a peek in the bottles.
import ./book { Book, Reaction }
import ./channel { Cascade, Row, most_grooves }
import ./drop { Drop, Look }
import ./game { Dots }
import ./night { Bottle, Night, bottle_count, bottles, no_two_bottles_are_alike }
import ./notes { Labels, Notes }
import ./panes { Dish, channels }
import ./substance { Essence, essences }

part search

// What really happens to these dots.
internal fn pour(night: Night, dish: Dish, dots: Dots) -> Cascade {
  claim every groove in 0..most_grooves {
    result.rows[0][groove]
      == dots[groove].map(bottle => Drop { substance: night.shelf.contents[bottle] })
  }

  claim result == channels[dish].run(night.book, result.rows[0])

  run(night.book, dish, dots, bottle => night.shelf.contents[bottle])
}

fn run(book: Book, dish: Dish, dots: Dots, content_of: fn(Bottle) -> Essence) -> Cascade {
  var top: Row = [none; most_grooves]
  for groove, dot in dots {
    if dot is some(bottle) { top[groove] = Drop { substance: content_of(bottle) } }
  }

  channels[dish].run(book, top)
}

// Which bottles were dotted above a dish, and what was found in it.
pub data Clue { dish: Dish, dots: Dots, look: Look } where dots != [none; most_grooves]

// A dish that's left dry is no clue.
internal fn observe(night: Night, dish: Dish, dots: Dots) -> Clue? {
  // Every groove leads to its dish, so no drop is lost on the way.
  claim (result is none) == (every groove in 0..channels[dish].width { dots[groove] is none })
  claim if result is some(clue) {
    clue.dish == dish and clue.dots == dots and pour(night, dish, dots).dish() == clue.look
  }

  Clue { dish, dots, look: try pour(night, dish, dots).dish() }
}

// A dish never misleads. It fizzes, or shows a dye, just if one of the meetings above it had that
// reaction, and it holds a compound only if one of them made it.
pub proof fn a_dish_shows_its_reactions(night: Night, dish: Dish, dots: Dots, look: Look) {
  require pour(night, dish, dots).dish() == look

  spec cascade = pour(night, dish, dots)
  claim look.is_fizzing == has_had(night.book, cascade, :fizz)
  claim (look.color is :red | :orange | :violet | :brown)
    == has_had(night.book, cascade, :turn(:red))
  claim (look.color is :yellow | :orange | :green | :brown)
    == has_had(night.book, cascade, :turn(:yellow))
  claim (look.color is :blue | :green | :violet | :brown)
    == has_had(night.book, cascade, :turn(:blue))
  claim if look.compound is some(made) { has_had(night.book, cascade, :make(made)) }
}

spec fn has_had(book: Book, cascade: Cascade, reaction: Reaction) -> Bool {
  cascade.reaction(book, 0) == reaction
    or cascade.reaction(book, 1) == reaction
    or cascade.reaction(book, 2) == reaction
}

// The bottles that went into the dish, once each, from left to right.
pub fn Clue.bottles(self) -> List<Bottle> {
  claim every bottle: Bottle { result.has(bottle) == @dots.has(bottle) }
  claim result.all_distinct(bottle => bottle)

  distinct(@dots.filter_map(dot => dot))
}

fn distinct(repeated: [Bottle]) -> List<Bottle> {
  claim every bottle: Bottle { result.has(bottle) == repeated.has(bottle) }
  claim result.all_distinct(bottle => bottle)

  var found = List<Bottle>()
  for bottle in repeated {
    if not found.has(bottle) { found.push(bottle) }
  }

  found
}

pub fn Clue.is_covered_by(self, labels: Labels) -> Bool {
  claim result == covers(labels, self)

  @dots.all(dot => labels[dot else return true] is not none)
}

// What would have happened if these labels were true.
pub fn Clue.imagine(self, book: Book, labels: Labels) -> Cascade {
  claim result == channels[@dish].run(book, top_row(labels, @dots))

  run(book, @dish, @dots, bottle => labels[bottle] else panic("the labels have to cover the clue"))
}

// What these dots would leave in their dish if these labels were true.
pub fn would_show(book: Book, dish: Dish, dots: Dots, labels: Labels) -> Look? {
  claim result == look_under(book, dish, dots, labels)

  run(book, dish, dots, bottle => labels[bottle] else panic("every dot needs a label")).dish()
}

pub spec fn look_under(book: Book, dish: Dish, dots: Dots, labels: Labels) -> Look? {
  channels[dish].run(book, top_row(labels, dots)).dish()
}

// From here to `is_way_left` is what the search has to find. It shares no code with the search but
// the cascade and `Notes.allows`, which have claims of their own.
spec fn covers(labels: Labels, clue: Clue) -> Bool {
  every bottle: Bottle { not clue.dots.has(bottle) or labels[bottle] is not none }
}

spec fn drop_from(labels: Labels, dot: Bottle?) -> Drop? { Drop { substance: try labels[try dot] } }

spec fn top_row(labels: Labels, dots: Dots) -> Row {
  [
    drop_from(labels, dots[0]),
    drop_from(labels, dots[1]),
    drop_from(labels, dots[2]),
    drop_from(labels, dots[3]),
  ]
}

spec fn explains(book: Book, labels: Labels, clue: Clue) -> Bool {
  channels[clue.dish].run(book, top_row(labels, clue.dots)).dish() == clue.look
}

spec fn has_no_repeats(labels: Labels) -> Bool {
  every a: Bottle {
    every b: Bottle { a == b or labels[a] is none or labels[a] != labels[b] }
  }
}

spec fn is_reading(book: Book, clue: Clue, notes: Notes, labels: Labels) -> Bool {
  has_no_repeats(labels) and explains(book, labels, clue) and every bottle: Bottle {
    match labels[bottle] {
      some(essence) => clue.dots.has(bottle) and notes.allows(bottle, essence)
      none => not clue.dots.has(bottle)
    }
  }
}

spec fn is_way_left(book: Book, clues: [Clue], labels: Labels) -> Bool {
  has_no_repeats(labels)
    and (every bottle: Bottle { labels[bottle] is not none })
    and every clue in clues { explains(book, labels, clue) }
}

// A reading gives an essence to each of a clue's bottles, in a way that explains the dish.
pub fn Clue.readings(self, book: Book, notes: Notes) -> List<Labels> {
  claim every labels: Labels { result.has(labels) == is_reading(book, self, notes, labels) }
  claim result.all_distinct(labels => labels)

  search(book, [self], @bottles(), notes)
}

// A way labels all eight bottles. Those that are left are the ones that explain every dish.
pub fn ways_left(book: Book, clues: [Clue]) -> List<Labels> {
  claim every labels: Labels { result.has(labels) == is_way_left(book, clues, labels) }
  claim result.all_distinct(labels => labels)

  // Taking the bottles a clue at a time lets each clue rule out labels as early as it can.
  search(book, clues, distinct(clues.flat_map(clue => clue.bottles()) + bottles), Notes())
}

// The truth is never ruled out, and nor is any shelf that would really have given the same dishes.
pub proof fn only_the_dishes_rule_out_a_shelf(night: Night, clues: [Clue], labels: Labels) {
  require every bottle: Bottle { labels[bottle] == night.shelf.contents[bottle] }

  claim ways_left(night.book, clues).has(labels)
    == every clue in clues { observe(night, clue.dish, clue.dots) == clue }

  prove every b: Bottle {
    every a in 0..b { labels[a] != labels[b] }
  } by {
    no_two_bottles_are_alike(night.shelf, a, b)
  }

  prove every clue in clues {
    explains(night.book, labels, clue) == (observe(night, clue.dish, clue.dots) == clue)
  }
}
