import random
import ./channel { Row, most_grooves }
import ./clues { Clue, observe, ways_left }
import ./drop { Drop }
import ./night { Night, bottles }
import ./panes { channels }
import ./sample { sample_book }

const no_dots: Dots = [none; most_grooves]

fn first_pair(dots: Dots) -> Plan { Plan { pane: :west, dots: [dots, no_dots, no_dots] } }

test "an outlook is the first of its four lines that applies" {
  book = sample_book()
  ways = ways_left(book, [])
  pair = first_pair([0, 1, none, none])

  // In the sample, 21 of the 28 pairs don't react.
  expect pair.outlook(book, ways) == :at_worst(21 * 2 * 720)
  expect first_pair([0, 0, none, none]).outlook(book, ways) == :tells_nothing

  red: Labels = [:ash, :brine, :cinder, :dusk, :echo, :fable, :gloam, :hush]
  also_red: Labels = [:brine, :ash, :cinder, :dusk, :echo, :fable, :gloam, :hush]
  blue: Labels = [:ash, :cinder, :brine, :dusk, :echo, :fable, :gloam, :hush]
  expect pair.outlook(book, [red]) == :nothing_left
  expect pair.outlook(book, [red, also_red]) == :tells_nothing
  expect pair.outlook(book, [red, blue]) == :settles
  expect pair.outlook(book, [blue, red, also_red]) == :at_worst(2)
}

// The plain model runs a cascade for every way, and groups the looks themselves.
fn plain_look(book: Book, dish: Dish, dots: Dots, labels: Labels) -> Look? {
  var top: Row = [none; most_grooves]
  for groove, dot in dots {
    top[groove] = labels[dot else continue].map(substance => Drop { substance })
  }

  channels[dish].run(book, top).dish()
}

fn plain_outlook(book: Book, game: Game, pane: Pane, ways: [Labels]) -> Outlook {
  groups = ways.group_by(
    labels => pane.dishes().map(dish => plain_look(book, dish, game.dots[dish], labels))
  )
  if ways.size == 1 { return :nothing_left }
  if groups.size == 1 { return :tells_nothing }
  if groups.size == ways.size { return :settles }
  :at_worst(groups.values().map(group => group.size).max() else panic("there are groups"))
}

// About one ring in five is left empty.
fn dot_at_random(edit game: Game, pane: Pane, edit rng: random.Rng) {
  for dish in pane.dishes() {
    for groove in 0..channels[dish].width {
      game.play(:dot(dish, groove, bottles.get(rng.below(10))))
    }
  }
}

fn dishes_of(night: Night, game: Game, pane: Pane) -> List<Clue> {
  pane.dishes().filter_map(dish => observe(night, dish, game.dots[dish]))
}

fn expect_true_forecast(night: Night, game: Game, dish: Dish, ways: [Labels]) {
  dots = game.dots[dish]
  expect has_forecast(game, dish, ways.size) == (ways.size > 1 and dots != no_dots)

  landed = observe(night, dish, dots) else return
  chances = chances_of(night.book, dish, dots, ways)
  groups = ways.group_by(labels => plain_look(night.book, dish, dots, labels))
  expect chances.size == groups.size
  expect chances.all(chance => groups.get(chance.look)?.size == chance.way_count)
  expect chances.sum(chance => chance.way_count) == ways.size
  expect chances.any(chance => chance.look == landed.look)
}

test "through a whole night, outlooks and forecasts are the plain model's, and come true" (
  number: u16,
  seed: u16,
) {
  night = Night(number)
  var rng = random.new(seed), order = Pane.all.list(), game = Game(), found = List<Clue>()
  rng.shuffle(edit order)
  var ways = ways_left(night.book, found)
  for pane in order {
    dot_at_random(edit game, pane, edit rng)
    outlook = plan_for(game, pane).outlook(night.book, ways)
    expect outlook == plain_outlook(night.book, game, pane, ways)
    for dish in pane.dishes() { expect_true_forecast(night, game, dish, ways) }

    found.append(dishes_of(night, game, pane))
    left = ways_left(night.book, found)
    expect match outlook {
      :nothing_left | :settles => left.size == 1
      :tells_nothing => left.size == ways.size
      :at_worst(most) => left.size <= most
    }

    ways = left
  }
}
