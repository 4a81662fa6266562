import random
import ./sample { sample_book }

const red_pair = Clue { dish: 0, dots: [0, 1, none, none], look: Look { color: :red } }
const blue_pair = Clue { dish: 5, dots: [0, 2, none, none], look: Look { color: :blue } }

test "with no clues, every order of the essences is a solution" {
  expect solutions(sample_book(), []).size == 40_320
}

test "a red pair is either of two pairs, either way round" {
  readings = red_pair.readings(sample_book(), Notes())
  expect readings.map(labels => (labels[0], labels[1]))
    == [(:ash, :brine), (:brine, :ash), (:echo, :fable), (:fable, :echo)]
  expect solutions(sample_book(), [red_pair]).size == 4 * 720
}

test "two dishes that share a bottle can name three" {
  found = solutions(sample_book(), [red_pair, blue_pair])
  expect found.size == 120
  expect found.all(labels => labels[..3] == [:ash, :brine, :cinder])
}

test "notes narrow the readings" {
  var notes = Notes()
  notes.set_mark(0, :ash, :crossed)
  expect red_pair.readings(sample_book(), notes).size == 3
  notes.set_mark(7, :echo, :labeled)
  expect red_pair.readings(sample_book(), notes).size == 1
}

fn truth(night: Night) -> Labels {
  var labels: Labels = [none; bottle_count]
  for bottle in bottles { labels[bottle] = night.shelf.contents[bottle] }
  labels
}

test "the truth is never ruled out" (number: u16, all_dots: [Dots; 9]) {
  night = Night(number)
  var found = List<Clue>()
  for dish, dots in all_dots { found.push(observe(night, dish, dots) else continue) }

  // Three true labels keep the search small.
  var notes = Notes()
  for bottle in 0..3 {
    notes.set_mark(bottle, night.shelf.contents[bottle], :labeled)
  }

  expect search(night.book, found, bottles, notes).has(truth(night))
}

fn random_dots(dish: Dish, edit rng: random.Rng) -> Dots {
  var dots: Dots = [none; most_grooves]
  for groove, bottle in rng.sample(bottles, channels[dish].width) { dots[groove] = bottle }
  dots
}

// How many different sills the plan could end in, over the labels that are still possible.
fn outcome_count(book: Book, plan: [(Dish, Dots)], possible: [Labels]) -> Int {
  sills = possible.map(
    labels => plan.map(
      ((dish, dots)) => Clue { dish, dots, look: Look {} }.imagine(book, labels).dish()
    )
  )
  Set.of(sills).size
}

test "a player who plans each pane can be sure of every label after three" {
  number = each(1..=40)
  night = Night(number)
  var rng = random.new(0), found = List<Clue>()
  for pane in panes.Pane.all {
    possible = rng.sample(solutions(night.book, found), 60)
    plans = List.filled_by(12, _ => pane.dishes().map(dish => (dish, random_dots(dish, edit rng))))
    best = plans.max_by(plan => outcome_count(night.book, plan, possible)) else panic("it has 12")
    found.append(best.filter_map(((dish, dots)) => observe(night, dish, dots)))
  }

  expect solutions(night.book, found) == [truth(night)]
}
