import random
import ./notes { Mark }
import ./sample { sample_book }

const red_pair = Clue { dish: 0, dots: [0, 1, none, none], look: Look { color: :red } }
const blue_pair = Clue { dish: 5, dots: [0, 2, none, none], look: Look { color: :blue } }

test "with no clues, every order of the essences is a way that is left" {
  expect ways_left(sample_book(), []).size == 40_320
}

test "a red pair is either of two pairs, either way round" {
  readings = red_pair.readings(sample_book(), Notes())
  expect readings.map(labels => (labels[0], labels[1]))
    == [(:ash, :brine), (:brine, :ash), (:echo, :fable), (:fable, :echo)]
  expect ways_left(sample_book(), [red_pair]).size == 4 * 720
}

test "two dishes that share a bottle can name three" {
  found = ways_left(sample_book(), [red_pair, blue_pair])
  expect found.size == 120
  expect found.all(labels => labels[..3] == [:ash, :brine, :cinder])
}

test "notes narrow the readings" {
  var notes = Notes()
  notes.set_mark(0, :ash, :crossed)
  expect red_pair.readings(sample_book(), notes).size == 3
  notes.set_mark(7, :echo, :labeled)
  expect red_pair.readings(sample_book(), notes).size == 1
}

fn truth(night: Night) -> Labels {
  var labels: Labels = [none; bottle_count]
  for bottle in bottles { labels[bottle] = night.shelf.contents[bottle] }
  labels
}

test "the truth is never ruled out" (number: u16, all_dots: [Dots; 9]) {
  night = Night(number)
  var found = List<Clue>()
  for dish, dots in all_dots { found.push(observe(night, dish, dots) else continue) }

  // Three true labels keep the search small.
  var notes = Notes()
  for bottle in 0..3 {
    notes.set_mark(bottle, night.shelf.contents[bottle], :labeled)
  }

  expect search(night.book, found, bottles, notes).has(truth(night))
}

// The plain model of the search: every way to give these bottles different essences, with nothing
// ruled out on the way.
fn all_ways(chosen: [Bottle]) -> List<Labels> {
  bottle = chosen.first() else return [[none; bottle_count]]
  var all = List<Labels>()
  for rest in all_ways(chosen[1..]) {
    for essence in essences {
      var labels = rest
      labels[bottle] = essence
      if not rest.has(essence) { all.push(labels) }
    }
  }

  all
}

fn would_give(book: Book, labels: Labels, clue: Clue) -> Bool {
  var top: Row = [none; most_grooves]
  for groove, dot in clue.dots {
    top[groove] = labels[dot else continue].map(substance => Drop { substance })
  }

  channels[clue.dish].run(book, top).dish() == clue.look
}

// This goes by the marks in the grid, as a player would.
fn clashes(notes: Notes, labels: Labels) -> Bool {
  bottles.any(bottle => {
    essence = labels[bottle] else return false
    notes.mark(bottle, essence) == :crossed
      or essences.any(other => other != essence and notes.mark(bottle, other) == :labeled)
      or bottles.any(other => other != bottle and notes.mark(other, essence) == :labeled)
  })
}

fn is_reordering(found: [Labels], expected: [Labels]) -> Bool {
  found.size == expected.size and Set.of(found) == Set.of(expected)
}

test "a dish's readings are those that trying every one finds" (
  number: u16,
  dish: Dish,
  dots: Dots,
  marks: [(Bottle, Essence, Mark); 4],
) {
  night = Night(number)
  clue = observe(night, dish, dots) else return
  var notes = Notes()
  for (bottle, essence, mark) in marks { notes.set_mark(bottle, essence, mark) }
  expected = all_ways(bottles.filter(bottle => dots.has(bottle)))
    .filter(labels => would_give(night.book, labels, clue) and not clashes(notes, labels))
  expect is_reordering(clue.readings(night.book, notes), expected)
}

test "the ways left are those that trying every shelf finds" (number: u16, all_dots: [Dots?; 9]) {
  night = Night(number)
  var found = List<Clue>()
  for dish, dots in all_dots {
    found.push(observe(night, dish, dots else continue) else continue)
  }

  expected =
    all_ways(bottles).filter(labels => found.all(clue => would_give(night.book, labels, clue)))
  expect expected.has(truth(night))
  expect is_reordering(ways_left(night.book, found), expected)
}

fn random_dots(dish: Dish, edit rng: random.Rng) -> Dots {
  var dots: Dots = [none; most_grooves]
  for groove, bottle in rng.sample(bottles, channels[dish].width) { dots[groove] = bottle }
  dots
}

// How many different sills the plan could end in, over the labels that are still possible.
fn outcome_count(book: Book, plan: [(Dish, Dots)], possible: [Labels]) -> Int {
  sills = possible.map(
    labels => plan.map(
      ((dish, dots)) => Clue { dish, dots, look: Look {} }.imagine(book, labels).dish()
    )
  )
  Set.of(sills).size
}

test "a player who plans each pane can be sure of every label after three" {
  number = each(1..=40)
  night = Night(number)
  var rng = random.new(0), found = List<Clue>()
  for pane in panes.Pane.all {
    possible = rng.sample(ways_left(night.book, found), 60)
    plans = List.filled_by(12, _ => pane.dishes().map(dish => (dish, random_dots(dish, edit rng))))
    best = plans.max_by(plan => outcome_count(night.book, plan, possible)) else panic("it has 12")
    found.append(best.filter_map(((dish, dots)) => observe(night, dish, dots)))
  }

  expect ways_left(night.book, found) == [truth(night)]
}
